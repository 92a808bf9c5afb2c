import random
import ./label { Label }
import ./samples { every_warning }
import ./taste { Heard }

// There are too many labels to try them all. But if every warning can end on each of two words that
// rhyme, then any two warnings make a couplet.
test "any two warnings make a couplet" {
  set_time_limit(120s)
  var rng = random.new(1)
  for warning in every_warning() {
    couplet = verse.from_label(Label { warnings: [warning, warning] })
    found = candidates(couplet, 0, Taste(:fitz, couplet, Heard(), edit rng))
    ends = found.filter_map(candidate => candidate.line.last_word())
    expect (warning.text(), ends.has("king") and ends.has("sing")) == (warning.text(), true)

    // The judge may keep any word of the label, so each has to fit in some line.
    lost = phrase.words_of(warning.text()).filter(word => not found.any(c => c.line.has_word(word)))
    expect (warning.text(), lost) == (warning.text(), [])
  }
}

test "every line that the search weighs scans and keeps its warning" (seed: u32) {
  var rng = random.new(seed)
  couplet = verse.from_label(label.generate(edit rng))
  found = candidates(couplet, 1, Taste(:ivy, couplet, Heard(), edit rng))
  expect found.all(candidate => candidate.line.scans() and candidate.line.is_recognizable())
}
