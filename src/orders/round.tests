// What the yard prints for a round. The Spectator checks every round that it sees, too.
import ../evening { Evening, sung_by }

test "a loser doesn't sing the same boast in lines 2 and 4" {
  verses = Evening(8, ["", "keep rust", "keep medals", "ivy", ""]).verses()
  expect verses.lower_ascii().count("your pan's held with tape") == 1
}

test "Fitz doesn't mock the bass of a rival who tunes tenors" {
  fitz = sung_by(:fitz, Evening(1, [""]).verses())
  expect not fitz.lower_ascii().contains("your bass")
}
