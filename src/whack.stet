// The plan for a whack. The spot has to change, and after that these matter, in this order:
//
//   1. The whacked words leave their line.
//   2. As few boasts as possible stand twice.
//   3. The other lines stay as they are, if a fresh change will do.
//   4. There's just one blow, if a fresh change will do.
part of draft

// A whack as one tuner has to take it.
pub data Whack {
  part: Size,  // the couplet's position in the verse
  spot: Spot,
  pointer: Pointer,
  stale: Set<Size>,  // the boasts that a fresh change can't bring in
}

// Returns none if the spot can't change.
pub fn whacking(verse: Verse, tastes: [Taste], whack: Whack) -> Draft? {
  // With a free hand, the tuner does the best that can be done about 1 and 2.
  obedient = try Draft.idle(verse, tastes).obeying(whack)
  free = obedient.varied()

  // A smaller change is better for 3 and 4, so long as it's no worse for those.
  one_blow: List<Spot> = [whack.spot]
  one_line = Slot.all.map(slot => Spot { line: whack.spot.line, slot })
  for spots in [one_blow, one_line] {
    sparing = (obedient.confined(whack, spots) else continue).varied()
    if sparing.leftovers(whack) <= free.leftovers(whack) { return sparing }
  }

  free
}

// Changes the spot, and sheds the whacked words if any couplet can, whatever else that costs.
fn Draft.obeying(self, whack: Whack) -> Draft? {
  var whacked = Sketch { ..@sketches[whack.part], first: whack.spot }
  couplet = @sketches[whack.part].couplet
  if whack.pointer is :words(words) { whacked.taste.avoid_words(couplet, whack.spot.line, words) }

  demands = demand.of_whack(couplet, whack.spot)
  rid_of_words = if whack.words_to_shed(couplet) is some(words) {
    whacked.meeting(demands + [:shed(whack.spot.line, words)])
  } else {
    none
  }

  var draft = @replacing(whack.part, try (rid_of_words else whacked.meeting(demands)))

  // If the other couplet has to give up a boast, the whacked one would often be the handiest.
  if couplet.choice(whack.spot).boast is some(boast) {
    for edit sketch in draft.sketches { sketch.taste.avoid_boast(sketch.couplet, boast) }
  }

  draft
}

// Returns none for a line's number, and for a kept word that would have to move to the other line.
fn Whack.words_to_shed(self, couplet: Couplet) -> List<Text>? {
  :words(words) = @pointer else return none
  other_line = couplet.lines[1 - @spot.line]
  if words is [word] and couplet.kept.has(word) and not other_line.has_word(word) { return none }
  words
}

// Plans the whacked couplet again, as a fresh change to these spots, and lets nothing else in the
// verse change. Returns none if that can't meet the demands that the couplet already had.
fn Draft.confined(self, whack: Whack, spots: List<Spot>) -> Draft? {
  sparing = try @sketches[whack.part].meeting([:confine(spots), :stay_fresh(whack.stale)])
  var draft = @replacing(whack.part, sparing)
  for part, edit sketch in draft.sketches {
    if part != whack.part { sketch.demands.push(:confine([])) }
  }

  draft
}

// How a draft falls short on 1 and 2. The fields are compared in order, and less is better.
data Leftovers { has_whacked_words: Bool, repeats: Int }

Leftovers is Ordered

fn Draft.leftovers(self, whack: Whack) -> Leftovers {
  line = @sketches[whack.part].end().lines[whack.spot.line]
  Leftovers {
    has_whacked_words: whack.pointer is :words(words) and line.slot_of(words) is not none,
    repeats: @repeats().size,
  }
}
