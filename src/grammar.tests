// The meter trusts the stock's marks, so these tests check them against English spelling, and
// against each other.
import ./rhyme
import ./samples { every_warning }

fn add_phrases(edit phrases: Set<Phrase>, form: Form) {
  for choices in form.choices { phrases.extend(choices.map(choice => choice.phrase)) }
}

fn every_phrase() -> List<Phrase> {
  var phrases = Set<Phrase>()
  for warning in every_warning() { add_phrases(edit phrases, form_of(warning)) }
  for at in 0..boasts.size {
    (quoting, retorting) = answer_forms(at)
    add_phrases(edit phrases, quoting)
    add_phrases(edit phrases, retorting)
  }

  phrases.keys()
}

test "each line begins as its warning, and no slot has the same words twice" {
  for warning in every_warning() {
    form = form_of(warning)
    expect phrase.sentence(form.choices.map(choices => choices[0].phrase)) == warning.text()
    for choices in form.choices {
      expect Set.of(choices.map(choice => choice.phrase.words)).size == choices.size
    }
  }
}

// The proofs about an answer go by a boast's position in the stock, and the judge goes by its
// words.
test "a choice has the words of the boast that it names, and at most a link besides" {
  forms = WarningKind.all.map(kind => form_of(label.warnings_of(kind)[0]))
    + [answer_forms(0).0, answer_forms(0).1]
  for form in forms {
    for choice in form.choices.flatten() {
      said = Phrase(boasts[choice.boast else continue].marked).words
      words = choice.phrase.words
      expect words.size <= said.size + 1 and (words.starts_with(said) or words.ends_with(said))
    }
  }
}

// Words whose syllables `syllables_in` can't tell from their spelling.
const irregular: List<(Text, Int)> = [
  ("antique", 2),
  ("doesn't", 2),
  ("drizzle", 2),
  ("every", 2),
  ("fanciest", 3),
  ("going", 2),
  ("grateful", 2),
  ("haven't", 2),
  ("hundred", 2),
  ("praying", 2),
  ("prizes", 2),
  ("rhythm", 2),
  ("rhythm's", 2),
  ("technique", 2),
  ("trying", 2),
  ("safely", 2),
]

// Counts the runs of vowels, apart from a silent final e.
fn syllables_in(word: Str) -> Int {
  if irregular.first_where(((listed, _)) => listed == word) is some((_, count)) { return count }

  letters = word.cut('\'').0
  is_vowel = List.filled_by(letters.size, i => "aeiouy".has(letters[i]))
  runs = is_vowel.chunks_by(vowel => vowel).count(run => run[0])
  stem = letters.trim_suffix("s").trim_suffix("d")
  is_sounded = ["ble", "tle", "dle", "kle", "cle", "ee", "ue", "oe", "ie"].any(
    end => stem.ends_with(end)
  ) or ["ted", "ded", "ses", "ges", "ches"].any(end => letters.ends_with(end))
  if runs > 1 and stem.ends_with("e") and not is_sounded { runs - 1 } else { runs }
}

fn stresses_by_word(phrase: Phrase) -> List<(Text, List<Bool>)> {
  var found = List<(Text, List<Bool>)>(), at = 0
  for word in phrase.words {
    count = syllables_in(word)
    found.push((word, phrase.stresses[at..at + count].list()))
    at += count
  }

  found
}

test "every phrase is marked with as many syllables as it's spelled with" {
  miscounted = every_phrase().filter(p => p.words.sum(w => syllables_in(w)) != p.stresses.size)
  expect miscounted.map(phrase => phrase.text) == []
}

test "a word takes its beat on the same syllable everywhere, and a little word takes none" {
  var beats = Map<Text, List<Bool>>()
  for phrase in every_phrase() {
    for (word, stresses) in stresses_by_word(phrase) {
      if stresses.has(true) {
        expect (word, beats.get_or_insert(word, stresses)) == (word, stresses)
      }
    }
  }

  expect ["a", "an", "the", "of", "and", "for", "to", "as"].filter(word => beats.has(word)) == []
}

test "words that rhyme end a phrase with the same stresses" {
  var endings = Map<Int, List<Bool>>()
  for phrase in every_phrase() {
    (word, stresses) = stresses_by_word(phrase).last() else continue
    ending = rhyme.ending_of(word) else continue
    if phrase.stresses.has(true) {
      from_beat = stresses[(stresses.find(true) else 0)..].list()
      expect (word, endings.get_or_insert(ending.sound, from_beat)) == (word, from_beat)
    }
  }
}
