import ./phrase { Phrase }

fn line_scans(marked: Str) -> Bool { scans(Phrase(marked).stresses) }

test "the brief's example scans, and its label doesn't" {
  expect line_scans("Keep *up-right, my *friend, when you *hear me play *met-al")
  expect line_scans("the *crowd will go *wild and the *con-tents won't *set-tle")
  expect not line_scans("Keep *up-right")
  expect not line_scans("*Con-tents may *set-tle")
  expect not line_scans("")
}

test "one syllable too many or too few spoils a line" {
  expect not line_scans("the *crowd will go *wild; the *con-tents won't *set-tle")
  expect not line_scans("the *crowd will go *wild and the *con-tents will not *set-tle")
  expect not line_scans("and so the *crowd will go *wild and the *con-tents won't *set-tle")
}

test "the search's meter agrees with the rule, for every line of up to 14 syllables" {
  for size in 0..=14 {
    for pattern in 0..(1 << size) {
      stresses = List.filled_by(size, i => ((pattern >> i) & 1) == 1)
      is_accepted = Progress().after(stresses) is some(end) and end.is_whole_line()
      expect is_accepted == scans(stresses)
    }
  }
}
