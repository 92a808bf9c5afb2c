import ./demand
import ./plan
import ./samples { finished_couplet }

// Keep upright, my friend, when you hear me play metal.
// My hammer is king, and the contents won't settle.
fn taste_for_sample(seed: Int) -> Taste {
  var rng = random.new(seed)
  Taste(:fitz, finished_couplet(), Heard(), edit rng)
}

test "a tuner who avoids a word likes it less in that line, and the rest as before" {
  couplet = finished_couplet()
  (whacked, word) = each((0, "my"), (1, "won't"), (1, "hammer"))
  before = taste_for_sample(1)
  var after = copy before
  after.avoid_words(couplet, whacked, ["{word}"])

  for index, line in couplet.lines {
    for slot in Slot.all {
      spot = Spot { line: index, slot }
      for pick, choice in line.form.choices_in(slot) {
        if index == whacked and choice.phrase.words.has("{word}") {
          expect after.merit(spot, pick) < before.merit(spot, pick)
        } else {
          expect after.merit(spot, pick) == before.merit(spot, pick)
        }
      }
    }
  }
}

test "a word that the judge points at leaves the line, if the line can do without it" {
  couplet = finished_couplet()
  (spot, word) = each(
    (Spot { line: 0, slot: :aside }, "my"),
    (Spot { line: 1, slot: :front }, "my"),
    (Spot { line: 1, slot: :front }, "hammer"),
    (Spot { line: 1, slot: :body }, "won't"),
  )
  var taste = taste_for_sample(each(0..8))
  taste.avoid_words(couplet, spot.line, ["{word}"])
  blows = plan.finish(couplet, taste, demand.of_whack(couplet, spot), spot) else panic("no verse")
  end = plan.after(couplet, blows) else panic("a blow isn't allowed")
  expect not end.lines[spot.line].has_word("{word}")
}

test "a whack that one blow can settle costs nothing else" {
  couplet = finished_couplet()
  spot = Spot { line: 1, slot: :body }
  var taste = taste_for_sample(each(0..20))
  taste.avoid_words(couplet, spot.line, ["won't"])
  expect plan.finish(couplet, taste, demand.of_whack(couplet, spot), spot) is some([blow])
    and blow.spot == spot
}

test "no whim outweighs a phrase that's already in a finished couplet" (seed: u32) {
  taste = taste_for_sample(seed)
  for index, line in finished_couplet().lines {
    for slot in Slot.all {
      if line.choice(slot).phrase.is_empty() { continue }
      merits = taste.merits[index][Int(slot)]
      expect merits.count(merit => merit >= merits[line.pick(slot)]) == 1
    }
  }
}
