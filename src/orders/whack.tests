// What the yard prints for `whack`.
import ../boast { Tuner }
import ../evening {
  Evening, blows_in, couplet_refusal, excuses_in, link_refusal, sung_by, verses_in,
}
import ../phrase { words_of }
import ../show
import ../spectator { Spectator, Step, boasting_in, play }
import ../yard { Yard }

// --- Losing the whacked words

test "a whacked word goes, though the rest of its line has to change too" {
  passages = Evening(58, ["", "whack fitz seals"]).last_reply()
  fitz = sung_by(:fitz, verses_in(passages))
  expect not words_of(fitz).has("seals") and excuses_in(passages) == []
}

test "a tuner who can't spare the whacked words says so, just before the verses" {
  passages = Evening(41, ["", "whack ivy slowly"]).last_reply()
  excuse: Text = "Ivy can't spare \"slowly\", and tunes around it."
  expect passages.ends_with([excuse, verses_in(passages)])
  expect verses_in(passages).contains("Open ears slowly; your head's twice its size.")

  expect excuses_in(Evening(13, ["", "whack drop"]).last_reply()) == [
    "Fitz can't spare \"drop\", and tunes around it.",
    "Ivy can't spare \"drop\", and tunes around it.",
  ]
  expect excuses_in(Evening(13, ["", "keep drop", "whack fitz drop"]).last_reply())
    == ["Fitz can't spare \"drop\", and tunes around it."]
  expect excuses_in(Evening(1126, ["", "whack Ivy \"Do  NOT\""]).last_reply())
    == ["Ivy can't spare \"do not\", and tunes around it."]
}

test "a kept word needn't move to the other line for a whack" {
  passages = Evening(9, ["", "keep of", "whack fitz of"]).last_reply()
  expect excuses_in(passages) == ["Fitz can't spare \"of\", and tunes around it."]
  expect verses_in(passages).contains("Try to keep upright; my hammer means trouble.")
}

// One blow could have given line 2 another boast about the tune.
test "a whacked kept word may move to the other line, at the cost of that line's boast" {
  passages = Evening(2, ["teach ca-LYP-so", "", "whack fitz calypso"]).last_reply()
  expect verses_in(passages).contains("Keep far from my heat; on 'Calypso' you squeak.")
  expect verses_in(passages).contains("Your seals may well crack, and your style is antique.")
  expect excuses_in(passages) == []
}

test "a word can be whacked as it was taught" {
  passages = Evening(125, ["teach ca-LYP-so", "", "whack fitz \"ca-LYP-so\""]).last_reply()
  expect blows_in(passages) == ["[On 'Calypso' I'm king, but] your drums start to rust."]
  expect excuses_in(passages) == ["Fitz can't spare \"calypso\", and tunes around it."]
}

test "no excuse is made for words that went, a line's number, a refused whack or show" {
  expect excuses_in(Evening(41, ["", "whack ivy up"]).last_reply()) == []
  expect excuses_in(Evening(41, ["", "whack ivy up", "whack fitz 2"]).last_reply()) == []
  expect excuses_in(Evening(1126, ["", "whack ivy do not", "show"]).last_reply()) == []
  expect Evening(11, ["", "keep wide", "keep pride", "whack ivy for"]).last_reply()
    == [link_refusal(:ivy, "for")]
}

// --- Sparing the other lines

test "a whack at one boast leaves the other, when one blow will do" {
  expect blows_in(Evening(23, ["", "whack ivy 1"]).last_reply())
    == ["Keep this side right up, [for my notes never quit.]"]
  expect blows_in(Evening(54, ["", "whack fitz breeze"]).last_reply())
    == ["Stand well back and admire, [for I play as I please.]"]
  expect blows_in(Evening(41, ["", "whack ivy 1"]).last_reply())
    == ["Confess all your leaks, [for your tuning fork lies.]"]
}

test "a boast from an earlier drum is fresh enough for a whack of one blow" {
  replies = Evening(1, ["", "ivy", "", "whack fitz 2"]).replies
  expect blows_in(replies[0]).any(row => row.lower_ascii().contains("there's a trophy i'm owed"))
  expect blows_in(replies[3]) == ["Your rivets must split; [there's a trophy I'm owed.]"]
}

// --- Refusals

test "a line whose boast holds a kept word can't be whacked, but the other line can" {
  orders: List<Text> = ["", "keep “spoon”", "whack line 2", "whack Fitz’s line 1"]
  replies = Evening(1, orders).replies
  expect replies[1][0] == show.keeping("spoon") and replies[2] == [couplet_refusal(:fitz)]
  expect blows_in(replies[3]) == ["The liquids explode, [and I'm heard on the moon.]"]
}

test "a whack at a link alone is refused for the sake of its boast" {
  whacks: List<Text> = ["whack ivy For", "whack ivy overtones", "whack ivy 1", "whack ivy for my"]
  replies = Evening(2, ["", "keep blend"] + whacks).replies
  expect replies[2] == ["Ivy can't change \"for\" without its boast, and that boast has to stay."]
  expect replies[3..].all(reply => reply == [couplet_refusal(:ivy)])
}

test "a whack at a kept word is refused for the sake of its couplet, though the other has it too" {
  replies = Evening(28, ["", "ivy", "", "keep drum", "whack fitz drum", "whack fitz 3"]).replies
  expect replies[4..].all(reply => reply == [couplet_refusal(:fitz)])
}

// With all of its words kept, a boast can hardly go, so most of these whacks are refused.
test "a whack at any word of a pinned boast, or at its link, is refused for the right reason" (
  seed: u32,
  tuner: Tuner,
  line: u8,
  is_for_both: Bool,
) {
  set_time_limit(120s)
  var yard = Yard(seed), spectator = Spectator(edit yard)
  for step in [Step.round, :winner(tuner.rival()), :round] { spectator.judge(edit yard, step) }

  words = copy spectator.lines[Int(tuner)][line % 4]
  boasting = boasting_in(words)
  for word in boasting.words { spectator.watch(yard.hear("keep {word}")) }
  for word in words[boasting.from..boasting.to] {
    spectator.whack(edit yard, if is_for_both { none } else { tuner }, :word(word))
  }
}

// --- A long evening

test "whack after whack at both tuners lands or is refused, with or without kept words" {
  set_time_limit(120s)
  var steps: List<Step> = [:round, :winner(:fitz), :round]
  if each(false, true) { steps += [:keep(3), :keep(200)] }
  for turn in 0..40 { steps.push(:whack(none, u8(turn * 5))) }
  for line in 0..4 { steps.push(:whack_line(none, u8(line))) }
  play(each(0..2), steps)
}
