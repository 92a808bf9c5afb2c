// Plays whole evenings, and holds the tuners to the rules by nothing but what's printed.
import ./ear
import ./phrase { words_of }
import ./rhyme

// A judge's words are picked from what's on the drums, so that most of them land.
type Step = round | keep(u8) | whack(Tuner, u8) | whack_line(Tuner, u8) | winner(Tuner)

// The words of a warning without its small print.
fn telling_words(printed: [Text]) -> List<Text> {
  var text = printed.join(" ")
  for small_print in [
    "please ", " at all times", " without warning", " under pressure", " with age",
  ] {
    text = text.replace(small_print, "")
  }

  words_of(text)
}

// What someone in the crowd knows: the words of the label, and of each tuner's lines.
type Spectator {
  label: List<List<Text>> = [],
  lines: [List<List<Text>>; 2] = [[], []],
  kept: List<Text> = [],
}

fn Spectator.words(self, side: Int) -> List<Text> { @lines[side].flatten() }

fn Spectator.watch(edit self, passages: [Text]) {
  for passage in passages {
    rows = passage.lines()
    if passage.starts_with("Drum ") {
      @label = [3, 4].map(row => words_of(rows[row].replace("|", "")))
      @lines = [@label + [[], []], @label + [[], []]]
      @kept = []
    } else if passage.starts_with("You chalk") {
      @kept.push(words_of(passage)[2])
    } else if passage.starts_with("The label said") {
      @check_verses(passage)
    } else if words_of(rows[0]) is [_, name, "stretches" | "sinks" | "swaps", ..] {
      @check_blow(Int(Tuner.from_name(name) else panic("no such tuner")), rows)
    }
  }
}

// One line changes, only where the brackets are, in the way that was announced.
fn Spectator.check_blow(edit self, side: Int, rows: [Str]) {
  heading = words_of(rows[0])
  index = (heading[heading.size - 1].to_int() else panic("no line number")) - 1
  shown = rows[1..].filter(row => not row.contains("~"))
  [struck] = shown.filter(row => row.has('[')) else panic("just one line should be marked")
  [head, inside, tail] =
    struck.split_in(brackets).map(part => words_of(part)) else panic("bad marks")

  was = copy @lines[side][index]
  expect was.starts_with(head) and was.ends_with(tail) and was.size >= head.size + tail.size
  removed = was[head.size..was.size - tail.size]
  expect removed != inside
  expect heading[2]
    == if removed.is_empty() { "stretches" } else if inside.is_empty() { "sinks" } else { "swaps" }

  had = @kept.filter(word => @words(side).has(word))
  @lines[side][index] = head + inside + tail
  expect had.all(word => @words(side).has(word))

  first = index - index % 2
  expect shown.map(row => words_of(row))
    == @lines[side][first..first + 2].filter(line => not line.is_empty())
}

const brackets = ascii_set("[]")

// The verses that are sung are the ones that the blows made, and they keep the rules.
fn Spectator.check_verses(self, passage: Str) {
  for side, block in passage.split_text("\n\n")[1..] {
    sung = block.lines()[1..].map(row => words_of(row))
    expect sung == @lines[side].filter(line => not line.is_empty())
    expect @kept.all(word => @words(side).has(word))
    expect sung.filter(line => not ear.can_be_sung(line)) == []
    for pair in sung.chunks(2) {
      expect rhyme.rhymes(pair[0][pair[0].size - 1], pair[1][pair[1].size - 1])
    }

    for index, printed in @label {
      telling = telling_words(printed)
      expect 2 * telling.count(word => sung[index].has(word)) > telling.size
    }
  }
}

fn Spectator.say(self, step: Step) -> Text {
  match step {
    :round => ""
    :keep(which) => "keep {any_of(@words(0) + @words(1), which)}"
    :whack(tuner, which) => "whack {tuner.name} {any_of(@words(Int(tuner)), which)}"
    :whack_line(tuner, which) => "whack {tuner.name} {which % 4 + 1}"
    :winner(tuner) => tuner.name
  }
}

fn any_of(words: [Text], which: u8) -> Text { words[Int(which) % words.size] }

fn play(seed: Int, steps: [Step]) {
  var yard = Yard(seed), spectator = Spectator {}
  spectator.watch(yard.open())
  for step in steps { spectator.watch(yard.hear(spectator.say(step))) }
}

test "whatever the judge asks for, the printed evening keeps the rules" (
  seed: u32,
  steps: [Step; 10],
) {
  set_time_limit(120s)
  play(seed, [Step.round] + steps)
}

test "a judge who keeps word after word can't break a verse" {
  set_time_limit(120s)
  var steps: List<Step> = [:round, :winner(:ivy), :round]
  for turn in 0..25 {
    steps += [:keep(u8(turn * 7)), :whack(:fitz, u8(turn * 3)), :round]
  }

  play(each(0..3), steps)
}

test "any line at all gets an answer, and no control character is echoed" (
  command: Text,
  rest: Text,
) {
  var yard = Yard(1)
  for line in [command, "keep {rest}", "keep \u{1b}{rest}", "whack {rest}"] {
    passages = yard.hear(line)
    expect not passages.is_empty() and passages.all(passage => not passage.has(0x1b))
  }
}
