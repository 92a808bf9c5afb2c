// Tests of whole evenings, and of lines that aren't orders. Each order has its own file in orders/.
import ./spectator { Step, play }

// Taught words soon crowd a drum, so this test goes without them.
type UntaughtStep = Step where it is not :teach(_) | :recall(_)

test "whatever the judge asks for, the printed evening keeps the rules" (
  seed: u32,
  steps: [UntaughtStep; 10],
) {
  set_time_limit(120s)
  play(seed, [Step.round] + steps)
}

test "whatever the judge teaches, the printed evening keeps the rules" (
  seed: u32,
  first: u8,
  steps: [Step; 19],
) {
  set_time_limit(120s)
  play(seed, [Step.teach(first), Step.round] + steps)
}

test "any line at all gets an answer, and no control character is echoed" (
  command: Text,
  rest: Text,
) {
  var yard = Yard(1)
  for line in [command, "keep {rest}", "keep \u{1b}{rest}", "whack {rest}", "teach {rest}"] {
    passages = yard.hear(line)
    expect not passages.is_empty() and passages.all(passage => not passage.has(0x1b))
    expect not yard.prompt().has(0x1b)
  }
}

test "the prompt offers a verdict just when there are verses to judge" {
  var yard = Yard(1)
  for (order, can_judge) in [("keep thunder", false), ("", true), ("?", true), ("ivy", false)] {
    _ = yard.hear(order)
    expect yard.prompt().starts_with("Judge? (")
      and yard.prompt().contains("fitz | ivy") == can_judge
  }
}

test "a question mark doesn't call a round" {
  var yard = Yard(1)
  _ = yard.hear("")
  expect yard.hear("?")[0] == show.not_understood and yard.contest.rounds == 1
}

// An order can't be taken back, so it mustn't be given by accident.
test "a line that has no letter in it, and isn't blank, changes nothing" (drawn: [u8; 3]) {
  marks = "!\"#$%&'()*+,-./:;<=>?@[\\]^_`\{|}~0‘’“”…".char_list()
  var yard = Yard(1)
  before = yard.hear("show")
  for first in marks {
    rest = drawn.map(at => "{marks[Int(at) % marks.size]}")
    for line in ["{first}", " {first}{rest.join("")}", "{first} {rest.join(" ")} "] {
      _ = yard.hear(line)
      expect (line, yard.hear("show")) == (line, before)
    }
  }
}
