// What the rules in NOTES.md mean, for the claims to use. These definitions read a verse's fields
// directly, and call none of the code that they judge, so that one slip can't change both.
import ./grammar { Choice }
import ./meter
import ./rhyme
import ./verse { Couplet, Line }

// What stands in one of a line's five slots.
pub spec fn standing(line: Line, slot: Int) -> Choice { line.form.choices[slot][line.picks[slot]] }

pub spec fn words_in(line: Line) -> [Text] {
  standing(line, 0).phrase.words
    + standing(line, 1).phrase.words
    + standing(line, 2).phrase.words
    + standing(line, 3).phrase.words
    + standing(line, 4).phrase.words
}

pub spec fn stresses_in(line: Line) -> [Bool] {
  standing(line, 0).phrase.stresses
    + standing(line, 1).phrase.stresses
    + standing(line, 2).phrase.stresses
    + standing(line, 3).phrase.stresses
    + standing(line, 4).phrase.stresses
}

pub spec fn has_boast(line: Line) -> Bool {
  standing(line, 0).boast is not none or standing(line, 4).boast is not none
}

pub spec fn ends_rhyme(couplet: Couplet) -> Bool {
  words_in(couplet.lines[0]).last() is some(first)
    and words_in(couplet.lines[1]).last() is some(second)
    and rhyme.is_true_rhyme(first, second)
}

// More than half of a warning's words stand in the head or the body, which began as the warning.
pub spec fn shows_warning(line: Line, warning: [Text]) -> Bool {
  survivors = warning.count(word => {
    standing(line, 1).phrase.words.has(word) or standing(line, 2).phrase.words.has(word)
  })

  2 * survivors > warning.size
}

pub spec fn holds_word(couplet: Couplet, word: Text) -> Bool {
  words_in(couplet.lines[0]).has(word) or words_in(couplet.lines[1]).has(word)
}

// A line of an answer has no warning to show.
spec fn is_sound_line(line: Line) -> Bool {
  meter.is_tetrameter(stresses_in(line))
    and has_boast(line)
    and (line.form.warning.size == 0 or shows_warning(line, line.form.warning))
}

pub spec fn is_fit_to_judge(couplet: Couplet) -> Bool {
  ends_rhyme(couplet)
    and is_sound_line(couplet.lines[0])
    and is_sound_line(couplet.lines[1])
    and every word in couplet.kept { holds_word(couplet, word) }
}
