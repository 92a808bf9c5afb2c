import ./evening {
  Evening, blows_in, couplet_refusal, excuses_in, link_refusal, sung_by, too_early, verses_in,
}
import ./samples { shapes }
import ./spectator { Spectator, Step, any_of, boasting_in, lesson_word, lessons, play }

// Taught words soon crowd a drum, so this test goes without them.
type UntaughtStep = Step where it is not :teach(_) | :recall(_)

test "whatever the judge asks for, the printed evening keeps the rules" (
  seed: u32,
  steps: [UntaughtStep; 10],
) {
  set_time_limit(120s)
  play(seed, [Step.round] + steps)
}

test "whatever the judge teaches, the printed evening keeps the rules" (
  seed: u32,
  first: u8,
  steps: [Step; 19],
) {
  set_time_limit(120s)
  play(seed, [Step.teach(first), Step.round] + steps)
}

test "a judge who keeps word after word can't break a verse" {
  set_time_limit(120s)
  var steps: List<Step> = [:round, :winner(:ivy), :round]
  for turn in 0..25 {
    steps += [:keep(u8(turn * 7)), :whack(:fitz, u8(turn * 3)), :round]
  }

  play(each(0..3), steps)
}

test "any line at all gets an answer, and no control character is echoed" (
  command: Text,
  rest: Text,
) {
  var yard = Yard(1)
  for line in [command, "keep {rest}", "keep \u{1b}{rest}", "whack {rest}", "teach {rest}"] {
    passages = yard.hear(line)
    expect not passages.is_empty() and passages.all(passage => not passage.has(0x1b))
    expect not yard.prompt().has(0x1b)
  }
}

test "the prompt offers a verdict just when there are verses to judge" {
  var yard = Yard(1)
  for (order, can_judge) in [("keep thunder", false), ("", true), ("?", true), ("ivy", false)] {
    _ = yard.hear(order)
    expect yard.prompt().starts_with("Judge? (")
      and yard.prompt().contains("fitz | ivy") == can_judge
  }
}

test "a question mark doesn't call a round" {
  var yard = Yard(1)
  _ = yard.hear("")
  expect yard.hear("?")[0] == show.not_understood and yard.contest.rounds == 1
}

// An order can't be taken back, so it mustn't be given by accident.
test "a line that has no letter in it, and isn't blank, changes nothing" (drawn: [u8; 3]) {
  marks = "!\"#$%&'()*+,-./:;<=>?@[\\]^_`\{|}~0‘’“”…".char_list()
  var yard = Yard(1)
  before = yard.hear("show")
  for first in marks {
    rest = drawn.map(at => "{marks[Int(at) % marks.size]}")
    for line in ["{first}", " {first}{rest.join("")}", "{first} {rest.join(" ")} "] {
      _ = yard.hear(line)
      expect (line, yard.hear("show")) == (line, before)
    }
  }
}

test "a word in single quotes can be kept" {
  var yard = Yard(1)
  expect yard.hear("keep 'thunder'")[0] == show.keeping("thunder")
}

test "a detour keeps the rules at every blow" {
  var yard = Yard(2448), spectator = Spectator(edit yard)
  for line in ["keep keep", "", "keep comb", "whack ivy foam", "keep ring", "keep will"] {
    spectator.watch(yard.hear(line))
  }

  expect spectator.kept.has("will")
}

test "a loser doesn't sing the same boast in lines 2 and 4" {
  verses = Evening(8, ["", "keep rust", "keep medals", "ivy", ""]).verses()
  expect verses.lower_ascii().count("your pan's held with tape") == 1
}

test "Fitz doesn't mock the bass of a rival who tunes tenors" {
  fitz = sung_by(:fitz, Evening(1, [""]).verses())
  expect not fitz.lower_ascii().contains("your bass")
}

test "the loser quotes the boast about the winner's tune" {
  yard = Evening(each(0..2), ["teach {each(shapes)}", "", "ivy", ""]).yard
  expect yard.contest.verse(:fitz).lines()[2].tune() is not none
}

test "the loser quotes a boast that has a taught word, even if it's sung plainly" {
  var yard = Evening(1, ["keep thunder"]).yard
  expect yard.hear("teach spoon")[0] == "The tuners try it over: SPOON."

  for order in ["", "ivy", "keep spoon"] { _ = yard.hear(order) }
  for _ in 0..each(1..6) { _ = yard.hear("") }
  for order in ["ivy", ""] { _ = yard.hear(order) }
  expect yard.contest.verse(:fitz).lines()[2].text().contains("with a spoon")
}

test "a word that can't stand beside a kept one is refused, and the kept one bars an undo" {
  expect Evening(1, ["", "keep thunder", "keep spoon", "undo ivy", "?"]).replies[2..] == [
    ["They can't both fit \"spoon\" in beside \"thunder\"."],
    ["Ivy can't go back without losing \"thunder\"."],
    ["The tuners look at each other. Type help for what to say."],
  ]
}

test "a word that only the loser's answer could use is refused" {
  replies = Evening(2, ["", "fitz", "keep panyard", ""]).replies
  expect replies[2] == ["They can't both make \"panyard\" fit this label."]
  expect replies[3] == Evening(2, ["", "fitz", ""]).replies[2]
}
