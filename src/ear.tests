// Helpers for tests that hear a line from its spelling, as a listener who knows the stock would.
import ./boast { boasts }
import ./grammar { Form }
import ./label { WarningKind }
import ./phrase { Phrase }
import ./samples { every_boast, every_warning }

fn add_phrases(edit phrases: Set<Phrase>, form: Form) {
  for choices in form.choices { phrases.extend(choices.map(choice => choice.phrase)) }
}

pub fn every_phrase() -> List<Phrase> {
  var phrases = Set<Phrase>()
  for warning in every_warning() { add_phrases(edit phrases, grammar.form_of(warning)) }
  phrases.extend(every_warning().flat_map(warning => warning.spares).map(marked => Phrase(marked)))
  for sung in every_boast() {
    (quoting, retorting) = grammar.answer_forms(sung.at, sung.tune)
    add_phrases(edit phrases, quoting)
    add_phrases(edit phrases, retorting)
  }

  phrases.keys()
}

// Words whose syllables `syllables_in` can't tell from their spelling.
const irregular: List<(Text, Int)> = [
  ("antique", 2),
  ("doesn't", 2),
  ("drizzle", 2),
  ("every", 2),
  ("fanciest", 3),
  ("going", 2),
  ("grateful", 2),
  ("haven't", 2),
  ("hundred", 2),
  ("praying", 2),
  ("prizes", 2),
  ("rhythm", 2),
  ("rhythm's", 2),
  ("technique", 2),
  ("trying", 2),
  ("safely", 2),
]

// Counts the runs of vowels, apart from a silent final e.
pub fn syllables_in(word: Str) -> Int {
  if irregular.first_where(((listed, _)) => listed == word) is some((_, count)) { return count }

  letters = word.cut('\'').0
  is_vowel = List.filled_by(letters.size, i => "aeiouy".has(letters[i]))
  runs = is_vowel.chunks_by(vowel => vowel).count(run => run[0])
  stem = letters.trim_suffix("s").trim_suffix("d")
  is_sounded = ["ble", "tle", "dle", "kle", "cle", "ee", "ue", "oe", "ie"].any(
    end => stem.ends_with(end)
  ) or ["ted", "ded", "ses", "ges", "ches"].any(end => letters.ends_with(end))
  if runs > 1 and stem.ends_with("e") and not is_sounded { runs - 1 } else { runs }
}

pub fn stresses_by_word(phrase: Phrase) -> List<(Text, List<Bool>)> {
  var found = List<(Text, List<Bool>)>(), at = 0
  for word in phrase.words {
    count = syllables_in(word)
    found.push((word, phrase.stresses[at..at + count].list()))
    at += count
  }

  found
}

// Each way that the stock says a word. One of a single syllable may or may not take a beat.
const pronunciations = Set.of(phrases_with_every_word().flat_map(p => stresses_by_word(p)))

// `every_phrase` takes too long for a constant, and most of its grammars share their words.
fn phrases_with_every_word() -> List<Phrase> {
  var marked = Set.of(boasts.map(boast => boast.retort))
  marked.extend(boasts.map(boast => boast.marked.replace("~", "")))
  for warning in every_warning() {
    marked.extend(warning.subjects + warning.predicates + warning.spares + [warning.small_print])
  }

  var phrases = Set.of(marked.map(text => Phrase(text)))
  for kind in WarningKind.all {
    add_phrases(edit phrases, grammar.form_of(label.warnings_of(kind)[0]))
  }

  (quoting, retorting) = grammar.answer_forms(0)
  add_phrases(edit phrases, quoting)
  add_phrases(edit phrases, retorting)
  phrases.keys() + [Phrase("please")]
}

// A word that's sung as a tune, by its position in the line, and the stresses that it was taught.
pub data Named { at: Int, stresses: List<Bool> }

// Whether the words can be said in the meter, judged without meter.stet or a line's own marks.
pub fn can_be_sung(words: [Text], tune: Named? = none) -> Bool {
  var counts = words.map(word => syllables_in(word))
  if tune is some(named) { counts[named.at] = named.stresses.size }
  syllables = counts.sum()
  ["/../../../", "./../../../", "../../../../"].any(beats => {
    var rest = "{beats}.".bytes.map(mark => mark == '/')
    if not (beats.size <= syllables <= beats.size + 1) { return false }
    for at, word in words {
      later = rest.split_off(counts[at])
      is_right = if tune?.at == at {
        tune?.stresses == rest
      } else {
        pronunciations.has((word, rest))
      }

      if not is_right { return false }
      rest = later
    }

    true
  })
}

fn is_singable(line: Str) -> Bool { can_be_sung(phrase.words_of(line)) }

test is_singable {
  "Keep upright, my friend, when you hear me play metal" => true
  "the crowd will go wild and the contents won't settle" => true
  "the crowd will go wild; the contents won't settle"    => false
  "the crowd will go wild and contents will not settle"  => false
  "Keep upright"                                         => false
}

test "a tune can be sung only with the stresses that fit its place" {
  words = phrase.words_of("Keep upright, my friend, for on 'Mango' I'm king")
  stresses: List<Bool> = each([true, false], [false, true], [true], [true, false, false])
  expect can_be_sung(words, Named { at: 6, stresses }) == (stresses == [true, false])
}
