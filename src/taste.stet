// How much a tuner likes each choice in a couplet's grammar. Taste decides which verse he or she
// aims for, and rules nothing out: that takes a `Demand`.
import random
import ./boast { Boast, Tuner, boasts }
import ./grammar { Choice, Favor, Slot }
import ./heard { Heard }
import ./rhyme
import ./verse { Couplet, Line, LineIndex, Spot }

// What adds to a choice's merit. A whim adds anything from 0 up to just below its size.
const choice_whim = 12  // drawn for each choice
const boast_whim = 40   // drawn for each boast, whatever its link or slot
const own_voice_bonus = 8
const on_theme_bonus = 22
const in_front_bonus = 6

// What takes away from it.
const makeshift_penalty = 18
const heard_penalty = 70  // for each time that the boast has been struck tonight
const old_rhyme_penalty = 80
const whacked_word_penalty = 100
const borrowing_penalty = 150
const whacked_boast_penalty = 1000
const last_resort_penalty = 1_000_000

// The merits of what already stands in a finished couplet, which no whim can outweigh.
const standing_wording_merit = 25
const standing_boast_merit = 90

expect standing_wording_merit >= choice_whim

expect standing_boast_merit
  >= choice_whim + boast_whim + own_voice_bonus + on_theme_bonus + in_front_bonus

pub type Taste { merits: List<List<List<Int>>> }  // by line, slot and pick

// The whims are drawn afresh for every attempt, so the same label gives a different verse each
// time.
pub fn Taste.new(tuner: Tuner, couplet: Couplet, heard: Heard, edit rng: random.Rng) -> Taste {
  // The boasts that name a tune use up no random numbers until there's one to name.
  is_taught = couplet.could_name_tune()
  likings = List.filled_by(boasts.size, at => {
    whim = if is_taught or not boasts[at].names_tune() { rng.below(boast_whim) } else { 0 }
    voice_merit(tuner, boasts[at]) + whim - heard_penalty * heard.times(at)
  })

  var taste = Taste {
    merits: couplet.lines.map(line => Slot.all.map(slot => {
      line.form.choices_in(slot)
        .map(choice => merit(line, slot, choice, likings) + rng.below(choice_whim))
    })),
  }

  if couplet.lines.all(line => line.boast() is not none) { taste.respect(couplet) }
  taste
}

pub fn Taste.merit(self, spot: Spot, pick: Size) -> Int { @merits[spot.line][Int(spot.slot)][pick] }

pub fn Taste.merit_of(self, couplet: Couplet) -> Int {
  var total = 0
  for index, line in couplet.lines {
    for slot in Slot.all { total += @merit(Spot { line: index, slot }, line.pick(slot)) }
  }

  total
}

// A tuner doesn't undo finished work without a reason.
fn Taste.respect(edit self, couplet: Couplet) {
  for index, line in couplet.lines {
    for slot in Slot.all {
      has_boast = line.choice(slot).boast is not none
      if not has_boast and slot is :front | :tail { continue }
      @merits[index][Int(slot)][line.pick(slot)] = if has_boast {
        standing_boast_merit
      } else {
        standing_wording_merit
      }
    }
  }
}

// Takes `penalty` off the merit of a line's choices that are `unwanted`.
fn Taste.discourage(
  edit self,
  couplet: Couplet,
  line: LineIndex,
  penalty: Int,
  unwanted: fn(Choice) -> Bool,
) {
  for slot in Slot.all {
    for pick, choice in couplet.lines[line].form.choices_in(slot) {
      if unwanted(choice) { @merits[line][Int(slot)][pick] -= penalty }
    }
  }
}

// The tuner looks for a new sound to end the line on.
pub fn Taste.tire_of_rhyme(edit self, couplet: Couplet, line: LineIndex) {
  sound = last_sound(couplet.lines[line].words())
  @discourage(couplet, line, old_rhyme_penalty, choice => last_sound(choice.phrase.words) == sound)
}

// The tuner would sooner that the line had none of the words that the judge pointed at.
pub fn Taste.avoid_words(edit self, couplet: Couplet, line: LineIndex, words: [Text]) {
  @discourage(couplet, line, whacked_word_penalty, choice => {
    words.any(word => choice.phrase.words.has(word))
  })
}

// The tuner would sooner rework the whole couplet than bring this boast in.
pub fn Taste.avoid_boast(edit self, couplet: Couplet, boast: Size) {
  for line in 0..2 {
    @discourage(couplet, line, whacked_boast_penalty, choice => choice.boast == boast)
  }
}

fn last_sound(words: [Text]) -> Int? { rhyme.ending_of(try words.last())?.sound }

// A tuner is slow to borrow the rival's boast, but would still sooner do that than use a spare.
fn voice_merit(tuner: Tuner, boast: Boast) -> Int {
  voice = boast.voice else return 0
  if voice == tuner { own_voice_bonus } else { -borrowing_penalty }
}

table favor_penalty(favor: Favor) -> Int {
  :welcome     => 0
  :makeshift   => makeshift_penalty
  :last_resort => last_resort_penalty
}

fn merit(line: Line, slot: Slot, choice: Choice, likings: [Int]) -> Int {
  at = choice.boast else return -favor_penalty(choice.favor)
  var total = likings[at]
  if line.form.theme is not none and boasts[at].theme == line.form.theme { total += on_theme_bonus }

  // A boast in front leaves one of the label's own words to carry the rhyme, which is the better
  // joke.
  if slot == :front { total += in_front_bonus }
  total
}
