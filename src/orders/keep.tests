// What the yard prints for `keep`. The tests of keeping a taught word are in teach.tests.
import ../evening { Evening }
import ../show
import ../spectator { Spectator, Step, play }
import ../yard { Yard }

test "a word in single quotes can be kept" {
  var yard = Yard(1)
  expect yard.hear("keep 'thunder'")[0] == show.keeping("thunder")
}

test "a word that can't stand beside a kept one is refused, and the kept one bars an undo" {
  expect Evening(1, ["", "keep thunder", "keep spoon", "undo ivy", "?"]).replies[2..] == [
    ["They can't both fit \"spoon\" in beside \"thunder\"."],
    ["Ivy can't go back without losing \"thunder\"."],
    ["The tuners look at each other. Type help for what to say."],
  ]
}

test "a word that only the loser's answer could use can't be kept" {
  replies = Evening(2, ["", "fitz", "keep panyard", ""]).replies
  expect replies[2] == ["They can't both make \"panyard\" fit this label."]
  expect replies[3] == Evening(2, ["", "fitz", ""]).replies[2]
}

test "every blow keeps the rules when kept words have to change lines by a detour" {
  var yard = Yard(2448), spectator = Spectator(edit yard)
  for line in ["keep keep", "", "keep comb", "whack ivy foam", "keep ring", "keep will"] {
    spectator.watch(yard.hear(line))
  }

  expect spectator.kept.has("will")
}

test "a judge who keeps word after word can't break a verse" {
  set_time_limit(120s)
  var steps: List<Step> = [:round, :winner(:ivy), :round]
  for turn in 0..25 {
    steps += [:keep(u8(turn * 7)), :whack(:fitz, u8(turn * 3)), :round]
  }

  play(each(0..3), steps)
}
