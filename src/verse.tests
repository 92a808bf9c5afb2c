import ./samples { blow_for, brief_label, finished_couplet, put, taught, texts }

test "a couplet begins as the label" {
  couplet = from_label(brief_label())
  expect texts(couplet) == ["Keep upright.", "Contents may settle."]
  expect not couplet.is_finished()
}

test "five blows finish the brief's label" {
  expect texts(finished_couplet()) == [
    "Keep upright, my friend, when you hear me play metal.",
    "My hammer is king, and the contents won't settle.",
  ]
  expect finished_couplet().is_finished()
}

test "a couplet that doesn't rhyme isn't finished" {
  var couplet = finished_couplet()
  put(edit couplet, 0, :tail, ", for my hammer is gold")
  expect couplet.lines.all(line => line.scans()) and not couplet.is_finished()
}

test "a couplet that doesn't scan isn't finished" {
  var couplet = finished_couplet()
  put(edit couplet, 1, :body, "will not settle")
  expect couplet.rhymes() and not couplet.is_finished()
}

test "a couplet that has lost its label isn't finished" {
  var couplet = finished_couplet()
  put(edit couplet, 1, :head, "the judges")
  expect couplet.rhymes() and couplet.lines.all(line => line.scans())
  expect not couplet.is_finished()

  put(edit couplet, 1, :body, "may settle")
  expect couplet.is_finished()
}

test "a blow that changes nothing, or isn't in the grammar, is refused" {
  var couplet = finished_couplet()
  expect not couplet.strike(blow_for(couplet, 1, :body, "won't settle"))
  expect not couplet.strike(Blow { spot: Spot { line: 1, slot: :body }, pick: 999 })
  expect texts(couplet) == texts(finished_couplet())
}

test "a couplet isn't finished without its kept word" {
  var couplet = finished_couplet()
  couplet.keep("hammer")
  expect couplet.is_finished()

  couplet.keep("thunder")
  expect not couplet.is_finished()
}

test "a kept word can be struck out of one place only when it stands in another" {
  var couplet = finished_couplet()
  couplet.keep("hammer")
  sinking = blow_for(couplet, 1, :front, "")
  expect not couplet.strike(sinking)

  put(edit couplet, 0, :tail, "when I pick up my hammer")
  expect couplet.strike(sinking)
}

test "words are traced to their slot" {
  line = finished_couplet().lines[1]
  expect line.slot_of(["settle"]) == :body and line.slot_of(["my", "hammer"]) == :front
  expect line.slot_of(["and", "the", "contents"]) == :head
  expect line.slot_of(["hammer", "my"]) is none and line.slot_of([]) is none
}

// The stock has no line that keeps just half of its warning, so this one is given other warnings.
fn is_recognizable_as(warning: Str) -> Bool {
  line = finished_couplet().lines[1]  // My hammer is king, and the contents won't settle.
  form = Form { ..line.form, warning: phrase.words_of(warning) }
  Line { form: Frozen.of(form), picks: line.picks }.is_recognizable()
}

test is_recognizable_as {
  "contents may settle"      => true
  "the contents may settle"  => true
  "contents settle"          => true
  "contents spill"           => false  // Half isn't enough.
  "contents may well settle" => false
  "contents may spill"       => false
  "hammer may settle"        => false  // The boast's "hammer" doesn't count.
}

test "a pointer means the first place where its words stand, or a line's boast" {
  sung = Verse { couplets: [finished_couplet()] }
  expect sung.spot_at(:words(["my"])) == (0, Spot { line: 0, slot: :aside })
  expect sung.spot_at(:words(["my", "hammer"])) == (0, Spot { line: 1, slot: :front })
  expect sung.spot_at(:words(["metal", "my"])) is none
  expect sung.spot_at(:line(1)) == (0, Spot { line: 0, slot: :tail })
  expect sung.spot_at(:line(2)) == (0, Spot { line: 1, slot: :front })
  expect sung.spot_at(:line(each(Int.min_value(), 0, 3, Int.max_value()))) is none
}

test "a couplet that learns a tune stands as it was, and can then take a boast about it" {
  var couplet = finished_couplet()
  couplet.keep("settle")
  expect not couplet.could_use("mango")

  couplet = couplet.with_tune(taught("MAN-go"))
  expect texts(couplet) == texts(finished_couplet()) and couplet.kept == ["settle"]

  put(edit couplet, 1, :front, "I make 'Mango' ring sweet, and")
  expect texts(couplet)[1] == "I make 'Mango' ring sweet, and the contents won't settle."
  expect couplet.is_finished() and couplet.has_word("mango")
  expect couplet.lines[1].tune() == taught("MAN-go") and couplet.lines[0].tune() is none
}

test "a word that's in both a boast and its link is the link only if that comes first" {
  var couplet = from_label(brief_label())
  put(edit couplet, 0, :front, "your head is so grand, so")
  put(edit couplet, 1, :front, "my hammer is king, and")
  expect not couplet.lines[0].is_link(:front, "so") and couplet.lines[1].is_link(:front, "and")

  put(edit couplet, 0, :front, "")
  put(edit couplet, 0, :tail, ", for I live for the battle")
  expect couplet.lines[0].is_link(:tail, "for") and not couplet.lines[0].is_link(:tail, "i")
}

test "a flourish's own first word isn't a link" {
  expect not finished_couplet().lines[0].is_link(:tail, "when")
}
