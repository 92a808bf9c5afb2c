// How much a tuner likes each choice in a couplet's grammar. Taste decides which verse he or she
// aims for, and rules nothing out: that takes a `Demand`.
import random
import ./boast { Boast, Tuner, boasts }
import ./grammar { Choice, Favor, Slot }
import ./heard { Heard }
import ./rhyme
import ./verse { Couplet, Line, LineIndex, Spot }

pub type Taste { merits: List<List<List<Int>>> }  // by line, slot and pick

pub fn Taste.merit(self, spot: Spot, pick: Size) -> Int { @merits[spot.line][Int(spot.slot)][pick] }

pub fn Taste.merit_of(self, couplet: Couplet) -> Int {
  var total = 0
  for index, line in couplet.lines {
    for slot in Slot.all { total += @merit(Spot { line: index, slot }, line.pick(slot)) }
  }

  total
}

// The whims are drawn afresh for every attempt, so the same label gives a different verse each
// time.
pub fn Taste.new(tuner: Tuner, couplet: Couplet, heard: Heard, edit rng: random.Rng) -> Taste {
  // The boasts that name a tune use up no random numbers until there's one to name.
  is_taught = couplet.could_name_tune()
  likings = List.filled_by(boasts.count(boast => is_taught or not boast.names_tune()), at => {
    voice_merit(tuner, boasts[at]) + rng.below(40) - 70 * heard.times(at)
  })

  var taste = Taste {
    merits: couplet.lines.map(line => Slot.all.map(slot => {
      line.form.choices_in(slot).map(choice => merit(line, slot, choice, likings) + rng.below(12))
    })),
  }

  if couplet.lines.all(line => line.boast() is not none) { taste.respect(couplet) }
  taste
}

// A tuner doesn't undo finished work without a reason. These merits are above any that a whim could
// give another choice.
fn Taste.respect(edit self, couplet: Couplet) {
  for index, line in couplet.lines {
    for slot in Slot.all {
      standing = line.choice(slot)
      if standing.boast is none and slot is :front | :tail { continue }
      @merits[index][Int(slot)][line.pick(slot)] = if standing.boast is none { 25 } else { 90 }
    }
  }
}

// Takes `amount` off the merit of a line's choices that are `unwanted`.
fn Taste.discourage(
  edit self,
  couplet: Couplet,
  line: LineIndex,
  amount: Int,
  unwanted: fn(Choice) -> Bool,
) {
  for slot in Slot.all {
    for pick, choice in couplet.lines[line].form.choices_in(slot) {
      if unwanted(choice) { @merits[line][Int(slot)][pick] -= amount }
    }
  }
}

// The tuner looks for a new sound to end the line on.
pub fn Taste.tire_of_rhyme(edit self, couplet: Couplet, line: LineIndex) {
  sound = last_sound(couplet.lines[line].words())
  @discourage(couplet, line, 80, choice => last_sound(choice.phrase.words) == sound)
}

// The tuner would sooner that the line had none of the words that the judge pointed at.
pub fn Taste.avoid_words(edit self, couplet: Couplet, line: LineIndex, words: [Text]) {
  @discourage(couplet, line, 100, choice => words.any(word => choice.phrase.words.has(word)))
}

// The tuner would sooner rework the whole couplet than bring this boast in.
pub fn Taste.avoid_boast(edit self, couplet: Couplet, boast: Size) {
  for line in 0..2 {
    @discourage(couplet, line, 1000, choice => choice.boast == boast)
  }
}

fn last_sound(words: [Text]) -> Int? { rhyme.ending_of(try words.last())?.sound }

// A tuner borrows the rival's words only as a last resort.
fn voice_merit(tuner: Tuner, boast: Boast) -> Int {
  voice = boast.voice else return 0
  if voice == tuner { 8 } else { -150 }
}

table favor_merit(favor: Favor) -> Int {
  :welcome     => 0
  :makeshift   => -18
  :last_resort => -1_000_000
}

fn merit(line: Line, slot: Slot, choice: Choice, likings: [Int]) -> Int {
  at = choice.boast else return favor_merit(choice.favor)
  is_on_theme = line.form.theme is not none and boasts[at].theme == line.form.theme

  // A boast in front leaves one of the label's own words to carry the rhyme, which is the better
  // joke.
  likings[at] + (if is_on_theme { 22 } else { 0 }) + (if slot == :front { 6 } else { 0 })
}
