import ./grammar { Slot }
import ./samples { blow_for, brief_label, finished_couplet, label_reading, put }
import ./verse { Couplet, LineIndex }

fn shown(before: Couplet, line: LineIndex, slot: Slot, text: Str) -> List<Text> {
  var after = before
  put(edit after, line, slot, text)
  stroke = Stroke {
    tuner: :fitz,
    part: 0,
    spot: blow_for(before, line, slot, text).spot,
    before,
    after,
  }

  blow(stroke).lines().map(row => "{row}")
}

test "a stretch that finds a rhyme" {
  expect shown(verse.from_label(brief_label()), 0, :tail, "when you hear me play metal") == [
    "BANG! Fitz stretches line 1.",
    "  Keep upright [when you hear me play metal.]",
    "  Contents may settle.",
    "  ~ That rings: metal / settle.",
  ]
}

test "a sink leaves a dent" {
  couplet = verse.from_label(label_reading("Please keep dry.", "Seams may split."))
  expect shown(couplet, 0, :head, "")
    == ["BOOM! Fitz sinks \"Please\" from line 1.", "  [] Keep dry.", "  Seams may split."]
}

test "a swap shows only the words that differ" {
  expect shown(finished_couplet(), 1, :body, "can't settle") == [
    "CLANG! Fitz swaps out \"won't\" in line 2.",
    "  Keep upright, my friend, when you hear me play metal.",
    "  My hammer is king, and the contents [can't] settle.",
  ]
}

test "a swap that knocks the neighbor out of rhyme" {
  expect shown(finished_couplet(), 0, :tail, "when I strike up the band") == [
    "CLANG! Fitz swaps out \"when you hear me play metal\" in line 1.",
    "  Keep upright, my friend, [when I strike up the band.]",
    "  My hammer is king, and the contents won't settle.",
    "  ~ That knocks line 2 out of rhyme!",
  ]
}
