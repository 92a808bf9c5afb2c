import ./samples { every_warning }

fn label_texts(count: Int) -> List<Text> {
  var rng = random.new(1)
  List.filled_by(count, _ => generate(edit rng).text())
}

test "the brief's label is in stock" {
  expect warnings_of(:order).any(warning => warning.text() == "Keep upright.")
  expect warnings_of(:fluid).any(warning => warning.text() == "Contents may settle.")
}

test "small print pads a warning out, but isn't needed to recognize it" {
  padded = warnings_of(:order)[0].padded_forms()
  expect padded.map(warning => warning.text())
    == ["Keep upright at all times.", "Please keep upright."]
  expect padded.all(warning => warning.words() == ["keep", "upright"])
}

// The proofs about the label count these words, and would say little if some were left out.
test "a warning is recognized by every word that it prints, apart from its small print" {
  for warning in every_warning() {
    opening: List<Text> = if warning.is_polite { ["please"] } else { [] }
    expect warning.words().size >= 2
    expect opening + warning.words() + Phrase(warning.small_print).words
      == phrase.words_of(warning.text())
  }
}

test "labels seldom come round again" { expect Set.of(label_texts(200)).size >= 195 }

test "a label is two different sentences" {
  for text in label_texts(200) {
    sentences = text.split('.').map(sentence => sentence.trim())
    expect sentences.size == 3 and sentences[0] != sentences[1] and sentences[2] == ""
  }
}

test "two orders on one label have no word in common" {
  var rng = random.new(1)
  for _ in 0..200 {
    [first, second] = generate(edit rng).warnings
    if first.kind == second.kind {
      expect not first.words().any(word => second.words().has(word))
    }
  }
}
