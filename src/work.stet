// How one tuner carries out an order: draws a taste, drafts a verse to suit it, and strikes the
// blows. Nothing here changes the contest, which may still refuse the order.
import random
import ./boast { Tuner }
import ./draft { Draft, Sketch, Whack }
import ./heard { Heard }
import ./rules
import ./stroke { Stroke }
import ./taste { Taste }
import ./verse { Blow, Pointer, Spot, Verse }

// All that changes when a tuner tries a verse out. An order that may be refused works on a copy.
pub data Mood { heard: Heard, rng: random.Rng }

// A taste for each couplet. Only the one for `part` uses up random numbers, so the evening doesn't
// depend on whether the others are needed.
fn Mood.draw_tastes(edit self, tuner: Tuner, verse: Verse, part: Size) -> List<Taste> {
  var tastes = List<Taste>()
  for at, couplet in verse.couplets {
    var rng = @rng
    tastes.push(Taste(tuner, couplet, @heard, edit rng))
    if at == part { @rng = rng }
  }

  tastes
}

// The tastes that would be drawn for the label's couplet, without using up any random numbers.
pub fn Mood.peek_tastes(self, tuner: Tuner, verse: Verse) -> List<Taste> {
  var unused = copy self
  unused.draw_tastes(tuner, verse, 0)
}

// The answer is planned as if the blows at the label had already been heard.
fn Mood.first_draft(edit self, tuner: Tuner, verse: Verse) -> Draft {
  var heard = copy @heard, sketches = List<Sketch>()
  for couplet in verse.couplets {
    sketch = Sketch.of(couplet, Taste(tuner, couplet, heard, edit @rng))
      else panic("a word is kept only if it can be")
    for boast in sketch.struck_choices().filter_map(choice => choice.boast) { heard.note(boast) }
    sketches.push(sketch)
  }

  Draft { sketches }.varied()
}

// A tuner's verse after some blows, and those blows as they landed.
pub data Work { tuner: Tuner, verse: Verse, strokes: List<Stroke> = [] }

fn Work.hammer(edit self, part: Size, blows: [Blow], edit heard: Heard) {
  claim rules.is_reworking(@verse, old @verse)

  for blow in blows {
    before = copy @verse.couplets[part]
    if not @verse.couplets[part].strike(blow) { panic("a plan has only blows that are allowed") }
    after = copy @verse.couplets[part]
    if after.choice(blow.spot).boast is some(boast) { heard.note(boast) }
    @strokes.push(Stroke { tuner: @tuner, part, spot: blow.spot, before, after })
  }
}

// Strikes a draft's blows, beginning with the couplet that the judge's order was about.
fn Work.follow(edit self, draft: Draft, first: Size, edit heard: Heard) {
  claim rules.is_reworking(@verse, old @verse)

  @hammer(first, draft.sketches[first].blows, edit heard)
  for part, sketch in draft.sketches {
    invariant rules.is_reworking(@verse, old @verse)

    if part != first { @hammer(part, sketch.blows, edit heard) }
  }
}

// Beats a bare label into a verse, or tops a verse that `is_hammered` already.
pub fn for_round(tuner: Tuner, verse: Verse, is_hammered: Bool, edit mood: Mood) -> Work {
  claim rules.is_reworking(result.verse, verse)

  drafted = if is_hammered {
    tastes = mood.draw_tastes(tuner, verse, 0)
    draft.topping(verse, tastes, mood.rng.below(2))
  } else {
    mood.first_draft(tuner, verse)
  }

  var work = Work { tuner, verse }
  work.follow(drafted, 0, edit mood.heard)
  work
}

// Returns none if the word doesn't fit.
pub fn for_keep(
  tuner: Tuner,
  verse: Verse,
  word: Text,
  is_hammered: Bool,
  edit mood: Mood,
) -> Work? {
  claim if result is some(work) {
    rules.is_reworking(work.verse, verse) and rules.is_keeping(work.verse, word)
  }

  claim if rules.is_finished(verse) and verse.has_word(word) { result is not none }

  // A tuner who already sings the word needs a taste only in case there's a repeat to end. Drawing
  // one would shift every later random choice, and a seed has to go on playing the same evening.
  tastes = if is_hammered and verse.has_word(word) {
    mood.peek_tastes(tuner, verse)
  } else {
    mood.draw_tastes(tuner, verse, 0)
  }

  (part, drafted) = try draft.keeping(verse, tastes, word)
  var work = Work { tuner, verse }
  work.verse.couplets[part].keep(word)

  // Before the first round, the draft only shows that the word can be kept.
  if is_hammered { work.follow(drafted, part, edit mood.heard) }
  work
}

// Returns none if the spot can't change.
pub fn for_whack(
  tuner: Tuner,
  verse: Verse,
  part: Size,
  spot: Spot,
  pointer: Pointer,
  edit mood: Mood,
) -> Work? {
  claim if result is some(work) {
    rules.is_reworking(work.verse, verse) and rules.differs_at(work.verse, verse, part, spot)
  }

  tastes = mood.draw_tastes(tuner, verse, part)
  whack = Whack { part, spot, pointer, stale: mood.heard.stale_boasts(tuner) }
  drafted = try draft.whacking(verse, tastes, whack)
  var work = Work { tuner, verse }
  work.follow(drafted, part, edit mood.heard)

  whacked = verse.couplets[part].choice(spot)
  if work.verse.couplets[part].choice(spot).phrase.words == whacked.phrase.words {
    panic("a whack left its spot as it was")
  }

  work
}

// Both tuners' blows as the judge hears them: turn and turn about, and either may lead.
pub fn turn_about(works: [Work; 2], edit rng: random.Rng) -> List<Stroke> {
  leader = rng.below(2)
  var strokes = List<Stroke>()
  for turn in 0..max(works[0].strokes.size, works[1].strokes.size) {
    for side in [leader, 1 - leader] {
      if works[side].strokes.get(turn) is some(stroke) { strokes.push(stroke) }
    }
  }

  strokes
}
