// Words for what happens in the yard.
import ./boast { Tuner }
import ./stroke { Change, Move, Stroke }
import ./verse { Line }

// The race is easier to follow if each tuner keeps to one side of the yard.
table margin(tuner: Tuner) -> Str {
  :fitz => ""
  :ivy  => "            "
}

table noise(tuner: Tuner, move: Move) -> Str {
  :fitz | :stretch => "BANG!"
  :fitz | :sink    => "BOOM!"
  :fitz | :swap    => "CLANG!"
  :ivy  | :stretch => "Tink."
  :ivy  | :sink    => "Tunk."
  :ivy  | :swap    => "Ping."
}

// Says what the blow was, and shows the couplet with the change in brackets.
pub fn blow(stroke: Stroke) -> Text {
  change = stroke.change()
  number = stroke.spot.line + 1
  neighbor = 2 - stroke.spot.line
  action = match change.move() {
    :stretch => "stretches line {number}."
    :sink => "sinks {removed_words(stroke, change)} from line {number}."
    :swap => "swaps out {removed_words(stroke, change)} in line {number}."
  }

  var rows: List<Text> = ["{noise(stroke.tuner, change.move())} {stroke.tuner.title} {action}"]
  for index, line in stroke.after.lines {
    rows.push("  " + if index == stroke.spot.line { bracketed(line, change) } else { line.text() })
  }

  match stroke.effect() {
    :finds_rhyme => rows.push(
      "  ~ That rings: {stroke.after.lines.filter_map(line => line.last_word()).join(" / ")}."
    )
    :knocks_out_rhyme => rows.push("  ~ That knocks line {neighbor} out of rhyme!")
    :leaves_rhyme_alone => {}
  }

  rows.map(row => margin(stroke.tuner) + row).join("\n")
}

// Empty brackets mark the dent where words were sunk.
fn bracketed(line: Line, change: Change) -> Text {
  var words = line.text().words().map(word => "{word}")
  if change.added.is_empty() {
    words.insert(change.at, "[]")
  } else {
    words[change.at].insert(0, "[")
    words[change.at + change.added.size - 1].add("]")
  }

  words.join(" ")
}

const loose_ends = ascii_set(",;.\"")

// The words that a blow took out, as they were printed.
fn removed_words(stroke: Stroke, change: Change) -> Text {
  printed = stroke.before.lines[stroke.spot.line].text()
  words = printed.words().list()[change.at..change.at + change.removed.size].join(" ")
  "\"{words.trim_chars(loose_ends)}\""
}
