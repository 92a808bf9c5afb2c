// How much a tuner likes each choice in a couplet's grammar. Taste decides which verse he or she
// aims for, and has no say in what counts as one.
import random
import ./boast { Boast, Tuner, boasts }
import ./grammar { Choice, Favor, Slot }
import ./rhyme
import ./verse { Couplet, Line, LineIndex, Spot }

// How many times each of `boasts` has been struck tonight, so that neither tuner grows stale.
pub type Heard { counts: List<Int>, on_this_drum: Set<Size> = Set() }

pub fn Heard.new() -> Heard { Heard { counts: List.filled(boasts.size, 0) } }

pub fn Heard.note(edit self, boast: Size) {
  @counts[boast] += 1
  @on_this_drum.add(boast)
}

pub fn Heard.begin_drum(edit self) { @on_this_drum = Set() }

// Whether a fresh change can bring the boast in: it isn't borrowed, or already struck on this drum.
fn Heard.is_fresh(self, boast: Size, tuner: Tuner) -> Bool {
  boasts[boast].voice != tuner.rival() and not @on_this_drum.has(boast)
}

pub type Taste {
  merits: List<List<List<Int?>>>,      // by line, slot and pick. None if the tuner may not use it
  is_fresh: List<Bool>,                // for each of `boasts`
  banned: [List<Text>; 2] = [[], []],  // for each line, any words that mustn't stand together in it
}

pub fn Taste.merit(self, spot: Spot, pick: Size) -> Int? {
  @merits[spot.line][Int(spot.slot)][pick]
}

pub fn Taste.merit_of(self, couplet: Couplet) -> Int {
  var total = 0
  for index, line in couplet.lines {
    for slot in Slot.all {
      total += @merit(Spot { line: index, slot }, line.pick(slot)) else panic("it's ruled out")
    }
  }

  total
}

pub fn Taste.permits(self, index: LineIndex, line: Line) -> Bool {
  @banned[index].is_empty() or line.slot_of(@banned[index]) is none
}

// Rules out any line that has these words together and in this order, even across slots.
pub fn Taste.ban(edit self, index: LineIndex, words: [Text]) { @banned[index] = words.list() }

// The whims are drawn afresh for every attempt, so the same label gives a different verse each
// time.
pub fn Taste.new(tuner: Tuner, couplet: Couplet, heard: Heard, edit rng: random.Rng) -> Taste {
  // The boasts that name a tune use up no random numbers until there's one to name.
  is_taught = couplet.could_name_tune()
  likings = List.filled_by(boasts.count(boast => is_taught or not boast.names_tune()), at => {
    voice_merit(tuner, boasts[at]) + rng.below(40) - 70 * heard.counts[at]
  })

  var taste = Taste {
    merits: couplet.lines.map(line => Slot.all.map(slot => {
      line.form.choices_in(slot)
        .map(choice => some(merit(line, slot, choice, likings) + rng.below(12)))
    })),
    is_fresh: List.filled_by(boasts.size, boast => heard.is_fresh(boast, tuner)),
  }

  if couplet.lines.all(line => line.boast() is not none) { taste.respect(couplet) }
  taste
}

// A tuner doesn't undo finished work without a reason. These merits are above any that a whim could
// give another choice.
fn Taste.respect(edit self, couplet: Couplet) {
  for index, line in couplet.lines {
    for slot in Slot.all {
      standing = line.choice(slot)
      if standing.boast is none and slot is :front | :tail { continue }
      @merits[index][Int(slot)][line.pick(slot)] = if standing.boast is none { 25 } else { 90 }
    }
  }
}

// Takes `amount` off the merit of a line's choices that are `unwanted`.
fn Taste.discourage(
  edit self,
  couplet: Couplet,
  line: LineIndex,
  amount: Int,
  unwanted: fn(Choice) -> Bool,
) {
  for slot in Slot.all {
    for pick, choice in couplet.lines[line].form.choices_in(slot) {
      if unwanted(choice) and edit @merits[line][Int(slot)][pick] is some(merit) { merit -= amount }
    }
  }
}

// Rules out this line's boast, and has the tuner look for a new sound to end the line on.
pub fn Taste.tire_of(edit self, couplet: Couplet, line: LineIndex) {
  @rule_out(couplet, couplet.lines[line].boast() else panic("a finished line has a boast"))
  sound = last_sound(couplet.lines[line].words())
  @discourage(couplet, line, 80, choice => last_sound(choice.phrase.words) == sound)
}

// Rules out what stands at a spot. The tuner also steers clear of the words that the judge pointed
// at.
pub fn Taste.reject(edit self, couplet: Couplet, spot: Spot, words: [Text]) {
  @merits[spot.line][Int(spot.slot)][couplet.lines[spot.line].pick(spot.slot)] = none
  @discourage(couplet, spot.line, 100, choice => words.any(word => choice.phrase.words.has(word)))
  if couplet.choice(spot).boast is some(boast) { @rule_out(couplet, boast) }
}

// The tuner would sooner rework the whole couplet than bring this boast in.
pub fn Taste.steer_clear_of(edit self, couplet: Couplet, boast: Size) {
  for line in 0..2 {
    @discourage(couplet, line, 1000, choice => choice.boast == boast)
  }
}

// The boast can't come back with another link, or in another slot.
pub fn Taste.rule_out(edit self, couplet: Couplet, boast: Size) {
  for index, line in couplet.lines {
    for slot in Slot.all {
      for pick, choice in line.form.choices_in(slot) {
        if choice.boast == boast { @merits[index][Int(slot)][pick] = none }
      }
    }
  }
}

// Rules out every change but a fresh one at these spots. A line's own boast isn't brought in, so
// it may still move or take another link.
pub fn Taste.confine(edit self, couplet: Couplet, spots: [Spot]) {
  for index, line in couplet.lines {
    for slot in Slot.all {
      for pick, choice in line.form.choices_in(slot) {
        is_stale = choice.boast is some(boast) and boast != line.boast() and not @is_fresh[boast]
        is_allowed =
          spots.has(Spot { line: index, slot }) and not is_stale and choice.favor != :last_resort
        if pick != line.pick(slot) and not is_allowed { @merits[index][Int(slot)][pick] = none }
      }
    }
  }
}

fn last_sound(words: [Text]) -> Int? { rhyme.ending_of(try words.last())?.sound }

// A tuner borrows the rival's words only as a last resort.
fn voice_merit(tuner: Tuner, boast: Boast) -> Int {
  voice = boast.voice else return 0
  if voice == tuner { 8 } else { -150 }
}

table favor_merit(favor: Favor) -> Int {
  :welcome     => 0
  :makeshift   => -18
  :last_resort => -1_000_000
}

fn merit(line: Line, slot: Slot, choice: Choice, likings: [Int]) -> Int {
  at = choice.boast else return favor_merit(choice.favor)
  is_on_theme = line.form.theme is not none and boasts[at].theme == line.form.theme

  // A boast in front leaves one of the label's own words to carry the rhyme, which is the better
  // joke.
  likings[at] + (if is_on_theme { 22 } else { 0 }) + (if slot == :front { 6 } else { 0 })
}
