import ./grammar { Slot }
import ./samples { finished_couplet }

// Keep upright, my friend, when you hear me play metal.
// My hammer is king, and the contents won't settle.
test "a whack rules out its spot's phrase and any boast there, and nothing else" {
  couplet = finished_couplet()
  whacked = each(
    Spot { line: 0, slot: :aside },
    Spot { line: 1, slot: :body },
    Spot { line: 1, slot: :front },
  )
  rejected = couplet.choice(whacked)
  for index, line in couplet.lines {
    for slot in Slot.all {
      spot = Spot { line: index, slot }
      expect allowed_picks([], couplet, spot).size == line.form.choices_in(slot).size

      allowed = allowed_picks(of_whack(couplet, whacked), couplet, spot)
      for pick, choice in line.form.choices_in(slot) {
        is_same_boast = choice.boast is not none and choice.boast == rejected.boast
        expect allowed.has(pick) == not (is_same_boast or (spot == whacked and choice == rejected))
      }
    }
  }
}
