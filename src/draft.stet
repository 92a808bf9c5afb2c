// What a tuner means to do to a whole verse. Each couplet is planned alone, and they're then
// brought to agree, so that no boast stands in both.
part whack

import ./demand { Demand }
import ./grammar { Choice, Slot }
import ./plan
import ./rules
import ./taste { Taste }
import ./verse { Blow, Couplet, LineIndex, Pointer, Spot, Verse }

// The plan for one couplet. It keeps the demands that it was made for, so a new plan meets them
// too.
pub type Sketch {
  couplet: Couplet,
  taste: Taste,
  demands: List<Demand> = [],
  first: Spot = plan.opening_spot,  // where the blows begin
  pub readonly blows: List<Blow> = [],
}

// Leaves a finished couplet as it is. Returns none for one that can't be finished.
pub fn Sketch.of(couplet: Couplet, taste: Taste) -> Sketch? {
  claim if couplet.is_finished() { result is not none }

  idle = Sketch { couplet, taste }
  if couplet.is_finished() { idle } else { idle.meeting([]) }
}

// Plans the couplet again, to meet these demands as well. Returns none if no couplet can.
fn Sketch.meeting(self, more: [Demand]) -> Sketch? {
  demands = @demands + more
  blows = try plan.finish(@couplet, @taste, demands, @first)
  Sketch { ..self, demands, blows }
}

// Returns none if this line's boast can't go.
fn Sketch.dropping_boast(self, index: LineIndex) -> Sketch? {
  line = @couplet.lines[index]
  var sketch = Sketch { ..self, first: Spot { line: index, slot: line.boast_slot() } }
  sketch.taste.tire_of_rhyme(@couplet, index)
  sketch.meeting([:drop(line.boast() else panic("a finished line has a boast"))])
}

// What each blow puts in its slot.
pub fn Sketch.struck_choices(self) -> List<Choice> {
  @blows.map(blow => @couplet.lines[blow.spot.line].form.choices_in(blow.spot.slot)[blow.pick])
}

fn Sketch.end(self) -> Couplet {
  plan.after(@couplet, @blows) else panic("a plan has only blows that are allowed")
}

// A sketch for each couplet of a verse.
pub data Draft { sketches: List<Sketch> }

// The label's couplet comes before any answer.
const label_part = 0

// Finishes any couplet that isn't finished, each to its own taste.
fn Draft.of(verse: Verse, tastes: [Taste]) -> Draft? {
  claim if rules.is_finished(verse) { result is not none }

  var sketches = List<Sketch>()
  for part, couplet in verse.couplets { sketches.push(try Sketch.of(couplet, tastes[part])) }
  Draft { sketches }
}

// Leaves a finished verse as it is.
fn Draft.idle(verse: Verse, tastes: [Taste]) -> Draft {
  Draft.of(verse, tastes) else panic("a verse that has had a round is finished")
}

fn Draft.replacing(self, part: Size, take sketch: Sketch) -> Draft {
  var sketches = @sketches
  sketches[part] = sketch
  Draft { sketches }
}

// The boasts that would stand twice. A quotation counts as its boast.
fn Draft.repeats(self) -> List<Size> {
  sung = @sketches.flat_map(sketch => sketch.end().lines.list().filter_map(line => line.boast()))
  Set.of(sung).keys().filter(boast => sung.count(other => other == boast) > 1)
}

fn Draft.merit(self) -> Int { @sketches.sum(sketch => sketch.taste.merit_of(sketch.end())) }

// Which couplets a tuner may plan again to end a repeat.
type Leeway = label_couplet | whole_verse

// Returns a draft with as few repeats as there can be, which is this one if none has fewer.
pub fn Draft.varied(self) -> Draft { @varied_within(:whole_verse) }

// A repeated boast either leaves one couplet, leaves the other or is `tolerated`, so trying all
// three misses no verse. There are few to try, since an answer has only the boasts that rhyme with
// its quotation.
fn Draft.varied_within(self, leeway: Leeway, tolerated: [Size] = []) -> Draft {
  boast = @repeats().first_where(boast => not tolerated.has(boast)) else return copy self
  tolerant = @varied_within(leeway, tolerated + [boast])
  var better = List<Draft>()
  for part in 0..@sketches.size {
    if leeway == :label_couplet and part != label_part { continue }
    sketch = @sketches[part].meeting([:drop(boast)]) else continue
    other = @replacing(part, sketch).varied_within(leeway, tolerated)
    if other.repeats().size < tolerant.repeats().size { better.push(other) }
  }

  better.min_by(draft => (draft.repeats().size, -draft.merit())) else tolerant
}

// Whether an earlier verse has more repeats than its kept words force. The verse that stands now
// has the same grammar, but may be keeping a word in the other couplet, so that's tried too.
pub fn repeats_needlessly(earlier: Verse, now: Verse, tastes: [Taste]) -> Bool {
  repeats = Draft.idle(earlier, tastes).repeats().size
  repeats > 0 and [earlier, now].any(it => Draft.idle(it, tastes).varied().repeats().size < repeats)
}

// For a later round, in which the label's couplet drops a boast: this line's, or else the other's.
// The tuner would sooner sit the round out than repeat one, and touches the answer only to end a
// repeat that an earlier whack left.
pub fn topping(verse: Verse, tastes: [Taste], line: LineIndex) -> Draft {
  idle = Draft.idle(verse, tastes)
  least = idle.varied()
  for at in [line, 1 - line] {
    sketch = idle.sketches[label_part].dropping_boast(at) else continue
    draft = idle.replacing(label_part, sketch).varied_within(:label_couplet)
    if draft.repeats().size <= least.repeats().size { return draft }
  }

  least
}

// Returns the position of the couplet that takes a new kept word, and the draft that follows. The
// word stays in a couplet that has it, or else goes into the label's, unless a loser's other
// couplet can take it with fewer faults.
pub fn keeping(verse: Verse, tastes: [Taste], word: Text) -> (Size, Draft)? {
  claim if result is some((part, _)) { part < verse.couplets.size }
  claim if rules.is_finished(verse) and verse.has_word(word) { result is not none }

  first = verse.couplets.find_where(couplet => couplet.has_word(word)) else label_part
  preferred = keeping_in(verse, tastes, first, word)
  is_faultless = preferred is some(draft) and draft.faults() == Faults {}
  if verse.couplets.size == 2
      and not is_faultless
      and keeping_in(verse, tastes, 1 - first, word) is some(other) {
    is_no_better = preferred is some(draft) and draft.faults() <= other.faults()
    if not is_no_better { return (1 - first, other) }
  }

  (first, try preferred)
}

fn keeping_in(verse: Verse, tastes: [Taste], part: Size, word: Text) -> Draft? {
  require part < verse.couplets.size

  claim if rules.is_finished(verse) and verse.couplets[part].has_word(word) { result is not none }

  var holder = copy verse
  holder.couplets[part].keep(word)
  (try Draft.of(holder, tastes)).varied()
}

// What a kept word costs a verse. A repeat is worse than bringing in a spare retort or wording.
data Faults { repeats: Int = 0, brings_in_spare: Bool = false }

Faults is Ordered

fn Draft.faults(self) -> Faults {
  struck = @sketches.flat_map(sketch => sketch.struck_choices())
  Faults {
    repeats: @repeats().size,
    brings_in_spare: struck.any(choice => choice.favor == :last_resort),
  }
}
