// Which boast a verdict leaves the loser to answer. The Spectator checks the score.
import ../evening { Evening }
import ../samples { shapes }

test "the loser quotes the boast about the winner's tune" {
  yard = Evening(each(0..2), ["teach {each(shapes)}", "", "ivy", ""]).yard
  expect yard.contest.verse(:fitz).lines()[2].tune() is not none
}

test "the loser quotes a boast that has a taught word, even if it's sung plainly" {
  var yard = Evening(1, ["keep thunder"]).yard
  expect yard.hear("teach spoon")[0] == "The tuners try it over: SPOON."

  for order in ["", "ivy", "keep spoon"] { _ = yard.hear(order) }
  for _ in 0..each(1..6) { _ = yard.hear("") }
  for order in ["ivy", ""] { _ = yard.hear(order) }
  expect yard.contest.verse(:fitz).lines()[2].text().contains("with a spoon")
}
