// What the rules in NOTES.md mean, for the claims to use. These definitions read a verse's fields
// directly, so that one slip can't change both a rule and the code that it judges. The only code
// that they call is `Verse.spot_at`, which has claims of its own, and the readers of the stock.
import ./boast { boasts }
import ./grammar { Choice, Form }
import ./label { Label }
import ./meter
import ./phrase { Phrase }
import ./rhyme
import ./tune { Tune }
import ./verse { Couplet, Line, Pointer, Spot, Verse }

// What stands in one of a line's five slots.
pub spec fn standing(line: Line, slot: Int) -> Choice { line.form.choices[slot][line.picks[slot]] }

pub spec fn words_in(line: Line) -> [Text] {
  standing(line, 0).phrase.words
    + standing(line, 1).phrase.words
    + standing(line, 2).phrase.words
    + standing(line, 3).phrase.words
    + standing(line, 4).phrase.words
}

pub spec fn stresses_in(line: Line) -> [Bool] {
  standing(line, 0).phrase.stresses
    + standing(line, 1).phrase.stresses
    + standing(line, 2).phrase.stresses
    + standing(line, 3).phrase.stresses
    + standing(line, 4).phrase.stresses
}

pub spec fn has_boast(line: Line) -> Bool {
  standing(line, 0).boast is not none or standing(line, 4).boast is not none
}

pub spec fn ends_rhyme(couplet: Couplet) -> Bool {
  words_in(couplet.lines[0]).last() is some(first)
    and words_in(couplet.lines[1]).last() is some(second)
    and rhyme.is_true_rhyme(first, second)
}

// More than half of a warning's words stand in the head or the body, which began as the warning.
pub spec fn shows_warning(line: Line, warning: [Text]) -> Bool {
  survivors = warning.count(word => {
    standing(line, 1).phrase.words.has(word) or standing(line, 2).phrase.words.has(word)
  })

  2 * survivors > warning.size
}

pub spec fn holds_word(couplet: Couplet, word: Text) -> Bool {
  words_in(couplet.lines[0]).has(word) or words_in(couplet.lines[1]).has(word)
}

// A line of an answer has no warning to show.
spec fn is_sound_line(line: Line) -> Bool {
  meter.is_tetrameter(stresses_in(line))
    and has_boast(line)
    and (line.form.warning.size == 0 or shows_warning(line, line.form.warning))
}

pub spec fn is_fit_to_judge(couplet: Couplet) -> Bool {
  ends_rhyme(couplet)
    and is_sound_line(couplet.lines[0])
    and is_sound_line(couplet.lines[1])
    and every word in couplet.kept { holds_word(couplet, word) }
}

// Each line of the couplet is held to its own warning from this label.
pub spec fn is_made_from(couplet: Couplet, label: Label) -> Bool {
  every at in 0..2 { couplet.lines[at].form.warning == label.warnings[at].words() }
}

// Blows may have changed the picks, but each couplet still has its grammar and its kept words.
pub spec fn is_reworking(now: Verse, was: Verse) -> Bool {
  now.couplets.size == was.couplets.size and every part in 0..was.couplets.size {
    has_same_forms(now.couplets[part], was.couplets[part])
      and every word in was.couplets[part].kept { now.couplets[part].kept.has(word) }
  }
}

pub spec fn has_same_forms(now: Couplet, was: Couplet) -> Bool {
  identical(now.lines[0].form, was.lines[0].form)
    and identical(now.lines[1].form, was.lines[1].form)
}

// The line has the same phrases and the same warning, and a quotation has the same choices.
pub spec fn stands_as(now: Line, was: Line) -> Bool {
  (every slot in 0..5 { identical(standing(now, slot), standing(was, slot)) })
    and now.form.warning == was.form.warning
    and if was.form.role is :quotation { identical(now.form, was.form) }
}

// Line for line, the two have the same words.
pub spec fn reads_as(now: Verse, was: Verse) -> Bool {
  opaque

  now.couplets.size == was.couplets.size and every part in 0..was.couplets.size {
    every at in 0..2 {
      words_in(now.couplets[part].lines[at]) == words_in(was.couplets[part].lines[at])
    }
  }
}

// Two verses that read alike can stand in for each other in any comparison of words.
pub proof fn alike_reads_alike(one: Verse, other: Verse) {
  require reads_as(one, other)

  claim every third: Verse { reads_as(third, one) == reads_as(third, other) }
}

// Both are missing, or both have the same words.
pub spec fn is_same_memory(now: Verse?, was: Verse?) -> Bool {
  if was is some(before) { now is some(after) and reads_as(after, before) } else { now is none }
}

// The very same lines, whatever words are being kept in them.
pub spec fn has_same_lines(now: Verse, was: Verse) -> Bool {
  now.couplets.size == was.couplets.size and every part in 0..was.couplets.size {
    identical(now.couplets[part].lines, was.couplets[part].lines)
  }
}

pub spec fn sings_word(verse: Verse, word: Text) -> Bool {
  any couplet in verse.couplets { holds_word(couplet, word) }
}

// One of the verse's couplets is keeping the word, so no blow can take it out of that couplet.
pub spec fn is_keeping(verse: Verse, word: Text) -> Bool {
  any couplet in verse.couplets { couplet.kept.has(word) }
}

pub spec fn is_finished(verse: Verse) -> Bool {
  every couplet in verse.couplets { is_fit_to_judge(couplet) }
}

// Every couplet is finished, and each of the judge's words is in one of them.
pub spec fn is_ready(verse: Verse, kept: [Text]) -> Bool {
  is_finished(verse) and every word in kept {
    any couplet in verse.couplets { holds_word(couplet, word) }
  }
}

spec fn words_at(verse: Verse, part: Int, spot: Spot) -> [Text] {
  standing(verse.couplets[part].lines[spot.line], Int(spot.slot)).phrase.words
}

pub spec fn differs_at(now: Verse, was: Verse, part: Int, spot: Spot) -> Bool {
  0 <= part < min(now.couplets.size, was.couplets.size)
    and words_at(now, part, spot) != words_at(was, part, spot)
}

pub spec fn obeys_whack(now: Verse, was: Verse, is_asked: Bool, pointer: Pointer) -> Bool {
  if is_asked and was.spot_at(pointer) is some((part, spot)) {
    differs_at(now, was, part, spot)
  } else {
    identical(now, was)
  }
}

// Whether these words stand together in the line, in this order.
pub spec fn has_run(line: Line, wanted: [Text]) -> Bool {
  wanted.size > 0
    and any start in 0..words_in(line).size { wanted.is_prefix_of(words_in(line)[start..]) }
}

// The lines of a verse are counted from 0, straight through its couplets.
pub spec fn is_meant(verse: Verse, index: Int, pointer: Pointer) -> Bool {
  match pointer {
    :words(words) => has_run(verse.couplets[index / 2].lines[index % 2], words)
    :line(number) => number == index + 1
  }
}

// The slot holds one of the words that were pointed at, or the boast of a line that was numbered.
pub spec fn is_pointed_at(line: Line, slot: Int, pointer: Pointer) -> Bool {
  match pointer {
    :words(words) => any word in words { standing(line, slot).phrase.words.has(word) }
    :line(_) => standing(line, slot).boast is not none or not has_boast(line)
  }
}

pub spec fn sings_boast(couplet: Couplet, boast: Size, tune: Tune?) -> Bool {
  any line in couplet.lines {
    (standing(line, 0).boast == boast and standing(line, 0).tune == tune)
      or (standing(line, 4).boast == boast and standing(line, 4).tune == tune)
  }
}

// The line's boast names a tune. A line with two boasts doesn't scan, so the first one counts.
pub spec fn names_tune(line: Line) -> Bool {
  standing(line, if standing(line, 0).boast is none { 4 } else { 0 }).tune is not none
}

pub spec fn is_quote(choice: Choice, boast: Size, tune: Tune?) -> Bool {
  boast < boasts.size and choice.phrase.words == Phrase(boasts[boast].about(tune)).words
}

// A finished line has to have a boast, and the only one in this grammar is the quotation.
pub spec fn must_quote(form: Form, boast: Size, tune: Tune?) -> Bool {
  form.role is :quotation
    and (every choice in form.choices[0] { choice.boast is none })
    and every choice in form.choices[4] { choice.boast is none or is_quote(choice, boast, tune) }
}
