// How much a tuner likes each choice in a couplet's grammar. Taste decides which verse he or she
// aims for, and has no say in what counts as one.
import random
import ./boast { Boast, Tuner, boasts }
import ./grammar { Choice, Slot }
import ./verse { Couplet, Line, Spot }

// How many times each of `boasts` has been aimed for tonight, so that neither tuner grows stale.
pub type Heard { counts: List<Int> }

pub fn Heard.new() -> Heard { Heard { counts: List.filled(boasts.size, 0) } }

pub fn Heard.note(edit self, boast: Size) { @counts[boast] += 1 }

// A merit for each pick, by line and slot. It's none for a pick that the tuner may not use.
pub type Taste { merits: List<List<List<Int?>>> }

pub fn Taste.merit(self, spot: Spot, pick: Size) -> Int? {
  @merits[spot.line][Int(spot.slot)][pick]
}

// The whims are drawn afresh for every attempt, so the same label gives a different verse each
// time.
pub fn Taste.new(tuner: Tuner, couplet: Couplet, heard: Heard, edit rng: random.Rng) -> Taste {
  likings = List.filled_by(boasts.size, at => {
    voice_merit(tuner, boasts[at]) + rng.below(40) - 70 * heard.counts[at]
  })

  Taste {
    merits: couplet.lines.map(line => Slot.all.map(slot => {
      line.form.choices_in(slot)
        .map(choice => some(merit(line, slot, choice, likings) + rng.below(12)))
    })),
  }
}

// A tuner borrows the rival's words only as a last resort.
fn voice_merit(tuner: Tuner, boast: Boast) -> Int {
  voice = boast.voice else return 0
  if voice == tuner { 8 } else { -150 }
}

fn merit(line: Line, slot: Slot, choice: Choice, likings: [Int]) -> Int {
  at = choice.boast else return if choice.is_makeshift { -18 } else { 0 }
  is_on_theme = line.form.theme is not none and boasts[at].theme == line.form.theme

  // A boast in front leaves one of the label's own words to carry the rhyme, which is the better
  // joke.
  likings[at] + (if is_on_theme { 22 } else { 0 }) + (if slot == :front { 6 } else { 0 })
}
