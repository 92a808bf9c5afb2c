import ./plan
import ./samples { finished_couplet }

// Keep upright, my friend, when you hear me play metal.
// My hammer is king, and the contents won't settle.
fn taste_for_sample(seed: Int) -> Taste {
  var rng = random.new(seed)
  Taste(:fitz, finished_couplet(), Heard(), edit rng)
}

test "a whack rules out its spot, lowers the judge's words in that line, and leaves the rest" {
  couplet = finished_couplet()
  (whacked, word) = each(
    (Spot { line: 0, slot: :aside }, "my"),
    (Spot { line: 1, slot: :body }, "won't"),
    (Spot { line: 1, slot: :front }, "hammer"),
  )
  rejected = couplet.choice(whacked)
  before = taste_for_sample(1)
  var after = copy before
  after.reject(couplet, whacked, ["{word}"])

  for index, line in couplet.lines {
    for slot in Slot.all {
      spot = Spot { line: index, slot }
      for pick, choice in line.form.choices_in(slot) {
        was = before.merit(spot, pick) else panic("a fresh taste rules nothing out")
        is_same_boast = choice.boast is not none and choice.boast == rejected.boast
        if is_same_boast or (spot == whacked and choice == rejected) {
          expect after.merit(spot, pick) is none
        } else if index == whacked.line and choice.phrase.words.has("{word}") {
          expect after.merit(spot, pick) is some(now) and now < was
        } else {
          expect after.merit(spot, pick) == was
        }
      }
    }
  }
}

test "a word that the judge points at leaves the line, if the line can do without it" {
  couplet = finished_couplet()
  (spot, word) = each(
    (Spot { line: 0, slot: :aside }, "my"),
    (Spot { line: 1, slot: :front }, "my"),
    (Spot { line: 1, slot: :front }, "hammer"),
    (Spot { line: 1, slot: :body }, "won't"),
  )
  var taste = taste_for_sample(each(0..8))
  taste.reject(couplet, spot, ["{word}"])
  blows = plan.finish(couplet, taste, spot) else panic("no verse")
  end = plan.after(couplet, blows) else panic("a blow isn't allowed")
  expect not end.lines[spot.line].has_word("{word}")
}

test "a whack that one blow can settle costs nothing else" {
  couplet = finished_couplet()
  spot = Spot { line: 1, slot: :body }
  var taste = taste_for_sample(each(0..20))
  taste.reject(couplet, spot, ["won't"])
  expect plan.finish(couplet, taste, spot) is some([blow]) and blow.spot == spot
}

test "no whim outweighs a phrase that's already in a finished couplet" (seed: u32) {
  taste = taste_for_sample(seed)
  for index, line in finished_couplet().lines {
    for slot in Slot.all {
      if line.choice(slot).phrase.is_empty() { continue }
      merits = taste.merits[index][Int(slot)].filter_map(merit => merit)
      expect merits.count(merit => merit >= merits[line.pick(slot)]) == 1
    }
  }
}
