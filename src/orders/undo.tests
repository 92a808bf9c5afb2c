// What the yard prints for `undo`.
import ../boast { Tuner }
import ../contest { Contest }
import ../evening { Evening, sung_by, too_early, verses_in }
import ../show
import ../spectator { Step, any_of, lesson_word, lessons, play }
import ../yard { Yard }

// Fitz keeps "slack" in line 1, and this whack leaves him only the same boast for line 4.
const forcing_a_repeat: List<Text> = ["", "ivy", "keep slack", "", "whack fitz 4"]

const no_repeating: Text = "Fitz can't go back without singing a boast twice."

fn couplets_keeping(yard: Yard, word: Text) -> List<Bool> {
  yard.contest.verse(:fitz).couplets.map(couplet => couplet.kept.has(word))
}

fn order_for(step: Step, contest: Contest) -> Text {
  sung = contest.verses.flat_map(verse => verse.lines().flat_map(line => line.words()))
  match step {
    :round => ""
    :keep(which) => "keep {any_of(sung, which)}"
    :teach(which) => "teach {any_of(lessons, which)}"
    :recall(which) => "keep {lesson_word(which)}"
    :whack(named, which) => "whack {named?.name else ""} {any_of(sung, which)}"
    :whack_line(named, which) => "whack {named?.name else ""} {which % 4 + 1}"
    :undo(tuner) => "undo {tuner.name}"
    :winner(tuner) => "{tuner.name}"
  }
}

// --- Going back

test "an undo takes a tuner back to the verse before the last round" {
  replies = Evening(1, ["", "", "undo ivy", "show"]).replies
  expect replies[2] == ["Ivy goes back to the earlier verse."] + replies[3]
  expect replies[3] == [
    """
      The label said: Liquids may explode. Please report all leaks.

      Fitz sings:
          The liquids explode when my bass lets it burst.
          Confess all your leaks, for I always come first.

      Ivy sings:
          All liquids explode, while your head's twice its size.
          Report all your leaks; I bring tears to their eyes.
      """,
  ]
}

test "a second undo brings back the verse that was given up" {
  replies = Evening(2, ["", "", "", "whack fitz zebra", "show", "undo fitz", "undo fitz"]).replies
  expect replies[5] == [
    "Fitz goes back to the earlier verse.",
    """
      The label said: Keep away from heat. Seals may crack without warning.

      Fitz sings:
          Keep away from my pan, for my chrome is too bright.
          Those seals may well crack, for your tenor's a fright.

      Ivy sings:
          Keep away from the heat, for I still have the knack.
          Your pan needs repair, and those seals may well crack.
      """,
  ]
  expect replies[6] == ["Fitz goes back to the earlier verse."] + replies[4]
}

test "a whack can be undone, but only by the tuner who took it" {
  replies = Evening(41, ["", "whack ivy 1", "undo fitz", "Undo \"Ivy\"."]).replies
  expect replies[2] == ["Fitz has no earlier verse on this drum."]
  expect replies[3] == ["Ivy goes back to the earlier verse.", verses_in(replies[0])]
}

test "an undo brings back a loser's answer along with the label's couplet" {
  replies = Evening(5, ["", "ivy", "", "whack fitz 4", "undo fitz"]).replies
  expect replies[4] == ["Fitz goes back to the earlier verse.", verses_in(replies[2])]
  expect replies[4][1].contains("They wept for the drum, and your tuning fork lies.")
}

test "an undo that's too early or badly put leaves no trace, and help says how to put it" {
  replies =
    Evening(3, ["undo ivy", "", "undo ivy", "undo", "undo both", "undo ivy 1", "", "help"]).replies
  expect replies[0] == [too_early] and replies[2] == ["Ivy has no earlier verse on this drum."]
  expect replies[3..6].all(reply => reply == [show.not_understood])
  expect [replies[1], replies[6]] == Evening(3, ["", ""]).replies
  expect replies[7][0].lines()[6..8] == [
    "undo NAME         have a tuner go back to the verse before this one",
    "fitz, or ivy      name the winner, and roll in the next drum",
  ]
}

test "a new drum has no earlier verses for an undo" {
  replies = Evening(13, ["", "", "fitz", "undo fitz", "", "undo fitz", "undo ivy"]).replies
  expect replies[3] == [too_early]
    and replies[5..]
      == [["Fitz has no earlier verse on this drum."], ["Ivy has no earlier verse on this drum."]]
}

// --- The rest of the evening

test "a verdict after an undo prints what it would have without it" {
  replies = Evening(7, ["", "", "undo fitz", "undo ivy", "ivy"]).replies
  expect replies[3] == ["Ivy goes back to the earlier verse.", verses_in(replies[0])]
  expect replies[4] == Evening(7, ["", "", "ivy"]).replies[2]
}

test "after an undo the round's number stays, and later orders go by the verse that came back" {
  undone: List<Text> = ["", "", "undo ivy"]
  expect Evening(1, undone + [""]).last_reply()[0] == "--- Round 3 ---"
  expect Evening(1, undone + ["whack ivy code"]).last_reply()[0].starts_with("No such spot")
  expect not Evening(1, undone + ["whack ivy tears"]).verses().contains("tears")

  answer = Evening(1, undone + ["ivy", ""]).verses()
  expect answer.contains("\"Your head's twice its size.\"")
    or answer.contains("\"I bring tears to their eyes.\"")
}

test "an undo that's refused, or is undone again, leaves the rest of the evening as it was" (
  seed: u32,
  steps: [(Step, Tuner); 11],
) {
  set_time_limit(120s)
  var plain = Evening(seed, ["", "ivy", ""]).yard, doubting = copy plain
  for (step, tuner) in steps {
    order = order_for(step, plain.contest)
    expect doubting.hear(order) == plain.hear(order) and doubting.prompt() == plain.prompt()

    if doubting.hear("undo {tuner.name}")[0] == show.going_back(tuner) {
      expect doubting.hear("undo {tuner.name}") == [show.going_back(tuner)] + plain.hear("show")
      expect doubting.prompt() == plain.prompt()
    }
  }
}

test "a judge who undoes order after order can't break a verse" {
  set_time_limit(120s)
  var steps = List<Step>()
  for drum in 0..5 {
    which = u8(drum * 7)
    orders: List<Step> = [
      :round,
      :whack_line(none, which),
      :keep(which),
      :round,
      :teach(which),
      :whack(none, which),
      :winner(:ivy),
    ]
    for order in orders { steps += [order, :undo(:fitz), :undo(Tuner.all[drum % 2])] }
  }

  play(each(0..3), steps)
}

// --- Kept and taught words

test "a tuner won't go back to a verse that lacks a kept or taught word, and that leaves no trace" {
  (order, word) = each(("keep thunder", "thunder"), ("teach MAN-go", "mango"))
  var replies =
    Evening(1, ["", "keep leaks", "{order}", "undo ivy", "show", "", "undo ivy"]).replies
  expect replies.remove(3) == ["Ivy can't go back without losing \"{word}\"."]
  expect replies == Evening(1, ["", "keep leaks", "{order}", "show", "", "undo ivy"]).replies
  expect replies[5][0] == "Ivy goes back to the earlier verse."
}

test "keeping a word that a tuner already sings isn't a change to undo" {
  expect Evening(1, ["", "keep leaks", "undo ivy"]).last_reply()[0]
    == "Ivy has no earlier verse on this drum."
  expect Evening(1, ["", "", "keep leaks", "undo ivy"]).verses().contains("twice its size")
}

test "a word that was kept since is safe in the verse that an undo brings back" {
  passages =
    Evening(41, ["", "whack ivy 1", "keep leaks", "undo ivy", "whack ivy leaks"]).last_reply()
  expect sung_by(:ivy, verses_in(passages)).contains("leaks")
}

// The verse before this whack has "the" in both couplets, but "you" only in the answer.
test "an undo moves a kept word to the other couplet only if the earlier verse lacks it there" {
  (word, taker) = each(("the", [false, true]), ("you", [true, false]))
  var yard = Evening(78, ["", "ivy", "", "whack fitz 1", "keep {word}"]).yard
  expect couplets_keeping(yard, word) == taker

  expect yard.hear("undo fitz")[0] == show.going_back(:fitz)
  expect couplets_keeping(yard, word) == [false, true]

  _ = yard.hear("undo fitz")
  expect couplets_keeping(yard, word) == taker
}

test "a tuner who goes back still knows a tune that was taught since" {
  var yard = Evening(6, ["", "ivy", "", "", "teach PAN-yard"]).yard
  expect yard.hear("undo fitz")[0] == show.going_back(:fitz)
  expect yard.contest.verse(:fitz).couplets.all(couplet => couplet.could_name_tune())
}

// --- Repeats

test "an undo brings back a repeat while its whack still excuses it" {
  meanwhile = each("show", "whack ivy 1", "undo ivy", "keep banana", "whack fitz 3")
  passages = Evening(12, forcing_a_repeat + ["undo fitz", "{meanwhile}", "undo fitz"]).last_reply()
  expect passages[0] == "Fitz goes back to the earlier verse."
  expect sung_by(:fitz, verses_in(passages)).count("notes have gone slack") == 2
}

test "an undo doesn't bring back a repeat after the tuner's next round, keep or whack" {
  since: List<Text> = each([""], ["keep heat"], ["whack fitz 2"], ["undo fitz", "keep heat"])
  var replies = Evening(12, forcing_a_repeat + since + ["undo fitz", "show", ""]).replies
  expect replies.remove(replies.size - 3) == [no_repeating]
  expect replies == Evening(12, forcing_a_repeat + since + ["show", ""]).replies
}

test "an undo doesn't bring back a repeat after a round that the tuner sits out" {
  pinning: List<Text> = ["", "ivy", "keep slack", "", "keep feet", "whack fitz 4", "undo fitz"]
  replies = Evening(12, pinning + ["", "undo fitz"]).replies
  expect replies[7][1].starts_with("Fitz: ") and replies[8] == [no_repeating]
}

test "undo after undo swaps a repeat in and out, until a round that both tuners sit out" {
  pinning: List<Text> = ["", "ivy", "keep slack", "", "keep feet", "whack fitz 4"]
  replies = Evening(12, pinning + ["undo fitz", "undo fitz", "undo fitz", "", "undo fitz"]).replies
  (plain, repeating) = (verses_in(replies[4]), verses_in(replies[5]))
  expect repeating.contains("You left it at home, and your notes have gone slack.")
  expect replies[6..9]
    == [plain, repeating, plain].map(verses => [show.going_back(:fitz), verses].list())
  expect replies[9] == [
    "--- Round 2 ---",
    "Fitz: \"Next blow would only make her feel bad.\"",
    "Ivy: \"I shall leave it. Knowing when is the whole craft.\"",
    plain,
  ]
  expect replies[10] == [no_repeating]
}
