// The boasts that have been struck tonight, so that neither tuner grows stale.
import ./boast { Tuner, boasts }

// A boast is known by its position in `boasts`.
pub type Heard { counts: List<Int>, on_this_drum: Set<Size> = Set() }

pub fn Heard.new() -> Heard { Heard { counts: List.filled(boasts.size, 0) } }

pub fn Heard.note(edit self, boast: Size) {
  @counts[boast] += 1
  @on_this_drum.add(boast)
}

pub fn Heard.begin_drum(edit self) { @on_this_drum = Set() }

pub fn Heard.times(self, boast: Size) -> Int { @counts[boast] }

// The boasts that a fresh change can't bring in: the rival's, and any already struck on this drum.
pub fn Heard.stale_boasts(self, tuner: Tuner) -> Set<Size> {
  var stale = @on_this_drum
  for at, boast in boasts {
    if boast.voice == tuner.rival() { stale.add(at) }
  }

  stale
}
