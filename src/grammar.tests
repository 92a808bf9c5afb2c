// The meter trusts the stock's marks, so these tests check them against English spelling, and
// against each other.
import ./ear { every_phrase, stresses_by_word, syllables_in }
import ./rhyme
import ./samples { every_warning, shapes, taught }

fn with_every_shape(take form: Form) -> Form {
  var learned = form
  for typed in shapes { learned = learned.with_tune(taught(typed)) }
  learned
}

test "each line begins as its warning, and no slot has the same words twice" {
  set_time_limit(120s)
  for warning in every_warning() {
    form = with_every_shape(form_of(warning))
    expect phrase.sentence(form.choices.map(choices => choices[0].phrase)) == warning.text()
    for choices in form.choices {
      expect Set.of(choices.map(choice => choice.phrase.words)).size == choices.size
    }
  }
}

// The proofs about an answer go by a boast's position in the stock, and the judge goes by its
// words.
test "a choice has the words of the boast that it names, and at most a link besides" {
  forms = WarningKind.all.map(kind => form_of(label.warnings_of(kind)[0]))
    + [answer_forms(0).0, answer_forms(0).1]
  for form in forms {
    for choice in with_every_shape(form).choices.flatten() {
      said = Phrase(boasts[choice.boast else continue].about(choice.tune)).words
      words = choice.phrase.words
      expect words.size <= said.size + 1 and (words.starts_with(said) or words.ends_with(said))
    }
  }
}

test "every phrase is marked with as many syllables as it's spelled with" {
  miscounted = every_phrase().filter(p => p.words.sum(w => syllables_in(w)) != p.stresses.size)
  expect miscounted.map(phrase => phrase.text) == []
}

test "a word takes its beat on the same syllable everywhere, and a little word takes none" {
  var beats = Map<Text, List<Bool>>()
  for phrase in every_phrase() {
    for (word, stresses) in stresses_by_word(phrase) {
      if stresses.has(true) {
        expect (word, beats.get_or_insert(word, stresses)) == (word, stresses)
      }
    }
  }

  expect ["a", "an", "the", "of", "and", "for", "to", "as"].filter(word => beats.has(word)) == []
}

test "words that rhyme end a phrase with the same stresses" {
  var endings = Map<Int, List<Bool>>()
  for phrase in every_phrase() {
    (word, stresses) = stresses_by_word(phrase).last() else continue
    ending = rhyme.ending_of(word) else continue
    if phrase.stresses.has(true) {
      from_beat = stresses[(stresses.find(true) else 0)..].list()
      expect (word, endings.get_or_insert(ending.sound, from_beat)) == (word, from_beat)
    }
  }
}
