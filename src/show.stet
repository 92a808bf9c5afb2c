// Words for what happens in the yard.
import printf
import ./boast { Tuner }
import ./contest { Contest, Refusal }
import ./stroke { Change, Move, Stroke }
import ./tune { Tune }
import ./verse { Line }

pub const welcome: Text = """
  HAMMER THE WARNING LABEL

  Night in a Laventille panyard. Fitz "Thunder" Alleyne tunes basses, and can be
  heard from Tobago. Miss Ivy Baptiste tunes tenors, and has never been known to
  raise her voice or miss. Each is the best in Trinidad, and will tell you so.
  They both get the same label to beat into verse. You are the judge.
  """

pub const help: Text = """
  (Enter), or go    call a round: the first makes a verse, the rest top it
  keep WORD         both must keep this word, from a verse or your own head
  teach WORD        have both keep a new word, as in: teach ca-LYP-so
  whack NAME WORDS  demand another whack there, as in: whack ivy my tenor
  whack NAME LINE   the same for a line's boast, as in: whack fitz 2
                    (leave out the name, and both take a whack)
  undo NAME         have a tuner go back to the verse before this one
  fitz, or ivy      name the winner, and roll in the next drum
  show              look at the label and the verses again
  quit              close the yard
  """

pub const not_understood: Text = "The tuners look at each other. Type help for what to say."

pub const badly_marked: Text =
  "Mark up to three syllables, with the beat in capitals, as in: teach ca-LYP-so"

pub fn prompt(contest: Contest) -> Text {
  if contest.is_hammered() {
    "Judge? (fitz | ivy | keep WORD | whack NAME WORDS | Enter: new round | help)"
  } else {
    "Judge? (Enter: start the hammers | keep WORD | help)"
  }
}

pub fn refusal(contest: Contest, reason: Refusal) -> Text {
  match reason {
    :not_hammered_yet => "Nobody has struck a blow yet. Press Enter to start the hammers."
    :no_such_spot => "No such spot. Point at words as they stand in a verse, or at a line's number."
    :cannot_whack(tuner) => "{tuner.title} can't change that without losing the verse, a quote or a kept word from that couplet."
    :cannot_whack_link(tuner, link) =>
      "{tuner.title} can't change {quoted(link)} without its boast, and that boast has to stay."
    :already_kept(word) => "They're already keeping {quoted(word)}."
    :unknown_word(word) =>
      "Neither has a dent for {quoted(word)}. Teach them its beat, as in: teach ca-LYP-so"
    :cannot_keep(word) if contest.kept.is_empty() =>
      "They can't both make {quoted(word)} fit this label."
    :cannot_keep(word) => "They can't both fit {quoted(word)} in beside {kept_words(contest)}."
    :no_earlier_verse(tuner) => "{tuner.title} has no earlier verse on this drum."
    :would_lose(tuner, word) => "{tuner.title} can't go back without losing {quoted(word)}."
    :would_repeat(tuner) => "{tuner.title} can't go back without singing a boast twice."
  }
}

// The word may be anything that the judge typed.
fn quoted(word: Str) -> Text { "\"{printf.replace_control_chars(word)}\"" }

fn kept_words(contest: Contest) -> Text { contest.kept.map(word => quoted(word)).join(", ") }

pub fn trying_over(tune: Tune) -> Text { "The tuners try it over: {tune.sounded_out()}." }

pub fn keeping(word: Str) -> Text { "You chalk {quoted(word)} on both drums. It has to stay." }

pub fn cannot_spare(tuner: Tuner, words: [Text]) -> Text {
  "{tuner.title} can't spare {quoted(words.join(" "))}, and tunes around it."
}

pub fn going_back(tuner: Tuner) -> Text { "{tuner.title} goes back to the earlier verse." }

// The label on the side of a drum.
pub fn drum(contest: Contest) -> Text {
  rows = contest.label.warnings.map(warning => warning.text().upper_ascii())
  width = max(rows[0].size, rows[1].size)
  hoop = "  (={"=".repeat(width + 4)}=)"
  sides = rows.map(row => "   |  {row.pad_end(width)}  |").join("\n")
  "Drum {contest.drum_number()} rolls in.\n\n{hoop}\n{sides}\n{hoop}"
}

// The label, and the verses if there are any yet.
pub fn label_and_verses(contest: Contest) -> Text {
  var rows: List<Text> = ["The label said: {contest.label.text()}"]
  if not contest.kept.is_empty() { rows.push("Both must keep: {kept_words(contest)}") }
  if not contest.is_hammered() { return rows.join("\n") }

  for tuner in Tuner.all {
    rows.push("\n{tuner.title} sings:")
    for line in contest.verse(tuner).lines() { rows.push("    {line.text()}") }
  }

  rows.join("\n")
}

pub fn answering(tuner: Tuner) -> Text {
  "{margin(tuner)}{tuner.title} hasn't forgotten the last drum, and turns to bare steel."
}

pub fn verdict(contest: Contest, winner: Tuner) -> Text {
  "{winner.title} takes the drum. {score(contest)}"
}

pub fn farewell(contest: Contest) -> Text { "The hammers go quiet. {score(contest)}" }

fn score(contest: Contest) -> Text {
  Tuner.all.map(tuner => "{tuner.title} {contest.wins[Int(tuner)]}").join(", ") + "."
}

// The race is easier to follow if each tuner keeps to one side of the yard.
pub table margin(tuner: Tuner) -> Str {
  :fitz => ""
  :ivy  => "        "
}

table noise(tuner: Tuner, move: Move) -> Str {
  :fitz | :stretch => "BANG!"
  :fitz | :sink    => "BOOM!"
  :fitz | :swap    => "CLANG!"
  :ivy  | :stretch => "Tink."
  :ivy  | :sink    => "Tunk."
  :ivy  | :swap    => "Ping."
}

// Says what the blow was, and shows the couplet with the change in brackets.
pub fn blow(stroke: Stroke) -> Text {
  change = stroke.change()
  number = 2 * stroke.part + 1 + stroke.spot.line
  neighbor = 2 * stroke.part + 2 - stroke.spot.line
  action = match change.move() {
    :stretch => "stretches line {number}."
    :sink => "sinks {removed_words(stroke, change)} from line {number}."
    :swap => "swaps out {removed_words(stroke, change)} in line {number}."
  }

  var rows: List<Text> = ["{noise(stroke.tuner, change.move())} {stroke.tuner.title} {action}"]
  for index, line in stroke.after.lines {
    text = if index == stroke.spot.line { bracketed(line, change) } else { line.text() }
    if not text.is_empty() { rows.push("  {text}") }
  }

  ends = stroke.after.lines.filter_map(line => line.last_word())
  match stroke.effect() {
    :finds_rhyme => rows.push("  ~ That rings: {ends.join(" / ")}.")
    :knocks_out_rhyme => rows.push("  ~ That knocks line {neighbor} out of rhyme!")
    :leaves_rhyme_alone => {}
  }

  rows.map(row => margin(stroke.tuner) + row).join("\n")
}

// Empty brackets mark the dent where words were sunk.
fn bracketed(line: Line, change: Change) -> Text {
  var words = line.text().words().map(word => "{word}")
  if change.added.is_empty() {
    words.insert(change.at, "[]")
  } else {
    words[change.at].insert(0, "[")
    words[change.at + change.added.size - 1].add("]")
  }

  words.join(" ")
}

const loose_ends = ascii_set(",;.\"")

// The words that a blow took out, as they were printed.
fn removed_words(stroke: Stroke, change: Change) -> Text {
  printed = stroke.before.lines[stroke.spot.line].text()
  words = printed.words().list()[change.at..change.at + change.removed.size].join(" ")
  "\"{words.trim_chars(loose_ends)}\""
}
