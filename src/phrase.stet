// A phrase is the unit that a blow moves. The stock writes each one with its scansion: a hyphen
// divides syllables, and a star marks one that takes a beat, as in "when you *hear me
// play *met-al".

pub data Phrase {
  text: Text = "",            // as it's printed, with any punctuation that joins it to a neighbor
  words: List<Text> = [],     // in lower case, without punctuation
  stresses: List<Bool> = [],  // one for each syllable, and true where it takes a beat
}

const punctuation = ascii_set(",;:.!?\"'[]()")
const pauses = ascii_set(",;")

// Returns the words of a text, in the form in which words are compared.
pub fn words_of(text: Str) -> List<Text> { bare_words(text.lower_ascii()) }

// The same, with their capitals.
pub fn bare_words(text: Str) -> List<Text> {
  text.words().map(word => "{word.trim_chars(punctuation)}").filter(word => not word.is_empty())
}

pub fn Phrase.new(marked: Str) -> Phrase {
  var stresses = List<Bool>()
  for word in words_of(marked) {
    for syllable in word.split('-') { stresses.push(syllable.starts_with("*")) }
  }

  text = marked.replace("*", "").replace("-", "")
  Phrase { text, words: words_of(text), stresses }
}

pub fn Phrase.is_empty(self) -> Bool { @words.is_empty() }

// Joins phrases into a sentence. Where two marks meet, as in "my friend," and "; I play", the later
// one stays.
pub fn sentence(phrases: [Phrase]) -> Text {
  var text = ""
  for phrase in phrases {
    if phrase.is_empty() { continue }
    if pauses.has(phrase.text[0]) {
      text = text.trim_end_chars(pauses) + phrase.text
    } else {
      text = text + " " + phrase.text
    }
  }

  body = text.trim_chars(pauses).trim()
  if body.is_empty() { return "" }
  capitalized(if body.strip_suffix("\"") is some(quoting) { "{quoting}.\"" } else { "{body}." })
}

pub fn capitalized(text: Str) -> Text {
  first = text.first_chars(1)
  first.upper_ascii() + text[first.size..]
}

test "phrases join into a sentence" {
  expect sentence([Phrase("keep *up-right"), Phrase(", my *friend,"), Phrase("; I *play")])
    == "Keep upright, my friend; I play."
  expect sentence([Phrase(""), Phrase("keep *dry"), Phrase(", my *friend,")])
    == "Keep dry, my friend."
  expect sentence([Phrase("you *said,"), Phrase("\"I *play\"")]) == "You said, \"I play.\""
  expect sentence([Phrase("")]) == ""
}

test "a phrase is read from its scansion" {
  phrase = Phrase(", for I *sweet-en raw *met-al")
  expect phrase.text == ", for I sweeten raw metal"
  expect phrase.words == ["for", "i", "sweeten", "raw", "metal"]
  expect phrase.stresses == [false, false, true, false, false, true, false]
}

expect Phrase("") == Phrase {}
expect words_of("  \"Won't\" [settle]. ; ") == ["won't", "settle"]
