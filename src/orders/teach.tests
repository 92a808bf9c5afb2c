// What the yard prints for `teach`, and what becomes of a taught word on later drums.
import ../boast { Tuner }
import ../contest { Contest }
import ../evening { Evening, sung_by, verses_in }
import ../show
import ../spectator { Step, lessons, play }

const no_dent: Text =
  "Neither has a dent for \"mango\". Teach them its beat, as in: teach ca-LYP-so"

const mark_up: Text =
  "Mark up to three syllables, with the beat in capitals, as in: teach ca-LYP-so"

// The tunes that one tuner's lines name, leaving out any quotation.
fn tunes_sung(contest: Contest, tuner: Tuner) -> List<Text> {
  lines = contest.verse(tuner).lines().filter(line => line.form.role != :quotation)
  Set.of(lines.filter_map(line => line.tune()?.sounded_out())).keys()
}

// --- Learning a word

test "a word that keep doesn't know can be taught, as help says" {
  replies = Evening(1, ["keep mango", "help", "teach MAN-go", "show"]).replies
  expect replies[0] == [no_dent]
  expect replies[1][0].lines()[1..3] == [
    "keep WORD         both must keep this word, from a verse or your own head",
    "teach WORD        have both keep a new word, as in: teach ca-LYP-so",
  ]
  expect replies[2] == [
    "The tuners try it over: MAN-go.",
    "You chalk \"mango\" on both drums. It has to stay.",
    "Ivy: \"A sound choice. I shall tune around it.\"",
  ]
  expect replies[3]
    == ["The label said: Liquids may explode. Please report all leaks.\nBoth must keep: \"mango\""]
}

test "a word can be taught on a later drum" {
  expect Evening(5, ["", "ivy", "teach u-NIQUE", "show"]).replies[2..] == [
    [
      "The tuners try it over: u-NIQUE.",
      "You chalk \"unique\" on both drums. It has to stay.",
      "Ivy: \"It will not move a hair.\"",
    ],
    ["The label said: Read the instructions. Fumes may spill.\nBoth must keep: \"unique\""],
  ]
}

test "a word that's taught after a round is worked in at once, as the name of a tune" {
  passages = Evening(1, ["", "teach MAN-go"]).last_reply()
  expect passages[..2] == ["The tuners try it over: MAN-go.", show.keeping("mango")]
  expect Tuner.all.all(tuner => sung_by(tuner, verses_in(passages)).contains("'Mango' "))
}

test "a word of the stock that they can't both fit plainly can be taught as a tune" {
  expect Evening(1, ["keep thunder", "keep spoon"]).last_reply()[0].starts_with("They can't both")
  expect Evening(1, ["keep thunder", "teach spoon", ""]).verses().count("'Spoon' ") == 2

  expect Evening(1, ["", "ivy", "keep panyard"]).last_reply()[0].starts_with("They can't both")
  expect Evening(1, ["", "ivy", "teach PAN-yard", ""]).verses().count("'Panyard' ") >= 2
}

test "two taught words whose beats come third are both sung" {
  expect Evening(16, ["teach tri-ni-DAD", "teach ma-ga-ZINE", ""]).verses().ends_with("""
    Fitz sings:
        Go read the front page; 'Magazine' shakes my stand.
        Dispose of your pride; 'Trinidad' rocks my band.

    Ivy sings:
        Go read the front page; 'Magazine' needs my hand.
        Dispose of your pride; 'Trinidad' stumps your band.
    """)
}

test "teaching a word that they could keep anyway just keeps it, whatever beat it is given" {
  replies = Evening(1, ["", "teach thun-DER", "teach THUN-der"]).replies
  expect replies == Evening(1, ["", "keep thunder", "keep thunder"]).replies
  expect replies[1][0] == "You chalk \"thunder\" on both drums. It has to stay."
}

// --- Refusals

test "a word that has just been taught can't be kept or taught again" {
  expect Evening(2, ["teach love", "keep love", "teach LOVE", "whack love"]).replies == [
    [
      "The tuners try it over: LOVE.",
      "You chalk \"love\" on both drums. It has to stay.",
      "Ivy: \"A sound choice. I shall tune around it.\"",
    ],
    ["They're already keeping \"love\"."],
    ["They're already keeping \"love\"."],
    ["Nobody has struck a blow yet. Press Enter to start the hammers."],
  ]

  expect Evening(3, ["Teach \"To-BA-go\".", "teach TO-ba-go", "teach tobago", "show"]).replies == [
    [
      "The tuners try it over: to-BA-go.",
      "You chalk \"tobago\" on both drums. It has to stay.",
      "Ivy: \"Gladly. Spell it slowly for his hammer.\"",
    ],
    ["They're already keeping \"tobago\"."],
    [mark_up],
    [
      "The label said: Seals may leak under pressure. Report all leaks.\nBoth must keep: \"tobago\"",
    ],
  ]
}

test "a badly marked word isn't taught, and leaves no trace" {
  word = each(
    "",
    "mango",
    "man-go",
    "MAN-GO",
    "MAN--go",
    "CAR-nival",
    "pan-o-RA-ma",
    "r2d2",
    "ca-FÉ",
    "sweet MAN-go",
    "loooooooong",
  )
  expect Evening(4, ["teach {word}", "keep mango", ""]).replies
    == [[mark_up], [no_dent]] + Evening(4, [""]).replies
}

test "teaching a word that doesn't fit gets only keep's refusal, and leaves no trace" {
  crowding: List<Text> = each(["teach love", "teach SO-ca"], ["teach love", "teach SO-ca", ""])
  later: List<Text> = ["", "whack 1", "ivy", "keep mango", ""]
  var replies = Evening(1, crowding + ["teach MAN-go"] + later).replies
  expect replies.remove(crowding.size)
    == ["They can't both fit \"mango\" in beside \"love\", \"soca\"."]
  expect replies == Evening(1, crowding + later).replies and replies[replies.size - 2] == [no_dent]
}

// --- On later drums

test "a taught word is kept for one drum, and remembered all evening" {
  var yard = Evening(each(0..3), ["teach MAN-go", "", "ivy", "", "whack 1", "", "fitz", ""]).yard
  expect yard.contest.kept == [] and Tuner.all.all(tuner => tunes_sung(yard.contest, tuner) == [])

  expect yard.hear("keep mango")[0] == show.keeping("mango")
  expect tunes_sung(yard.contest, :fitz) == ["MAN-go"]
  expect yard.contest.verse(:ivy).lines().any(line => line.tune()?.sounded_out() == "MAN-go")
}

test "a word can be kept as it was taught, and keeps its beat" {
  taught: List<Text> = ["teach ca-LYP-so", "", "ivy"]
  replies = Evening(5, taught + ["keep MAN-go", "keep ca-LYP-so", "keep CAL-ypso", ""]).replies
  expect replies[3] == [no_dent] and replies[4][0] == show.keeping("calypso")
  expect replies[5] == ["They're already keeping \"calypso\"."]
  expect verses_in(replies[6]).contains("'Calypso' shall sing, but your edges all leak.")
}

test "a remembered word that doesn't fit is refused like any other, and keeps its beat" {
  var yard = Evening(1, ["teach MAN-go", "", "ivy", "teach love", "teach SO-ca"]).yard
  expect yard.hear(each("keep mango", "teach man-GO"))[0]
    == "They can't both fit \"mango\" in beside \"love\", \"soca\"."

  for order in ["", "ivy", "keep mango", ""] { _ = yard.hear(order) }
  expect tunes_sung(yard.contest, :ivy) == ["MAN-go"]
}

test "a remembered word of the stock is sung as a tune only if it can't be kept plainly" {
  taught: List<Text> = ["keep thunder", "teach spoon", "", "ivy"]
  plain = Evening(1, taught + [each("keep spoon", "teach spoon"), ""]).yard
  expect plain.contest.kept == ["spoon"] and tunes_sung(plain.contest, :ivy) == []

  crowded = Evening(1, taught + ["keep thunder", "keep spoon", ""]).yard
  expect tunes_sung(crowded.contest, :ivy) == ["SPOON"]
}

test "teaching a word again replaces its beat, except in the quotation" {
  var yard = Evening(each(0..3), ["teach MAN-go", "", "ivy"]).yard
  if each(false, true) { _ = yard.hear("") }
  expect yard.hear("teach man-GO")[0] == "The tuners try it over: man-GO."

  _ = yard.hear("")
  expect tunes_sung(yard.contest, :ivy) == ["man-GO"]
  expect not tunes_sung(yard.contest, :fitz).has("MAN-go")
  expect yard.contest.verse(:fitz).lines()[2].tune()?.sounded_out() == "MAN-go"

  for order in ["fitz", "keep mango", ""] { _ = yard.hear(order) }
  expect tunes_sung(yard.contest, :fitz) == ["man-GO"]
}

test "a loser sings a word that was taught again with its new beat, and quotes it with the old" {
  orders: List<Text> = ["teach MAN-go", "go", "Fitz wins.", "teach man-GO", "", "winner ivy"]
  replies = Evening(3, orders).replies
  expect replies[2][0] == "Fitz takes the drum. Fitz 1, Ivy 0."
  expect replies[3][..2] == ["The tuners try it over: man-GO.", show.keeping("mango")]
  expect verses_in(replies[4]).ends_with("""
    Ivy sings:
        Those seams may well crack, but 'Mango' suits my pan.
        Keep far from my heat, for each dent is a plan.
        You won with your story, "On 'Mango' you squeak."
        That's called a high note, and I win twice a week.
    """)
  expect replies[5][0] == "Ivy takes the drum. Fitz 1, Ivy 1."
}

test "a word that's taught anew on drum after drum is sung, whacked and quoted by the rules" {
  set_time_limit(120s)
  seed = each(0..2)
  var steps = List<Step>()
  for drum in 0..lessons.size {
    if (drum + seed) % 2 == 0 { steps.push(:round) }
    steps += [:teach(u8(drum)), :round, :recall(u8(drum + 7))]
    for line in 0..4 { steps.push(:whack_line(none, u8(line))) }
    steps.push(:winner(Tuner.all[drum / 2 % 2]))
  }

  play(seed, steps)
}
