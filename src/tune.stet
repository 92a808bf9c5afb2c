// A word that the judge has taught the tuners, which they sing as the name of a tune.
import ./phrase

// Its syllables are in lower case, and `beat` is the position of the one that takes the beat.
pub type Tune { pub readonly syllables: List<Text>, pub readonly beat: Size }
  claim @beat < @syllables.size <= 3

// Reads a word as the judge types it, as in "ca-LYP-so".
pub fn parse(typed: Str) -> Tune? {
  parts = typed.split('-').list()
  if parts.size > 3 or not parts.all(part => is_syllable(part.lower_ascii())) { return none }

  syllables = parts.map(part => part.lower_ascii())
  if parts.size == 1 { return Tune { syllables, beat: 0 } }
  if parts.count(part => is_stressed(part)) != 1 { return none }
  Tune { syllables, beat: try parts.find_where(part => is_stressed(part)) }
}

fn is_stressed(part: Str) -> Bool { part == part.upper_ascii() }

const vowels = ascii_set("aeiouy")
const silent_endings: List<Text> = ["ue", "es", "ed", "e"]

// A second run of vowels most likely means that a hyphen was forgotten.
fn is_syllable(letters: Str) -> Bool {
  if not (1 <= letters.size <= 9 and letters.bytes.all(byte => byte.is_letter())) { return false }

  sounded = letters.trim_suffix(silent_endings.first_where(end => letters.ends_with(end)) else "")
  sounded.bytes.chunks_by(byte => vowels.has(byte)).count(run => vowels.has(run[0])) <= 1
}

// In the form in which words are compared.
pub fn Tune.word(self) -> Text { @syllables.join("") }

// Only two light syllables fit between beats. A word such as tri-ni-DAD brings both of them, so in
// the middle of a line it has to come straight after a beat.
pub fn Tune.must_follow_a_beat(self) -> Bool { @beat == 2 }

// As the tuners try it over, with only the beat in capitals.
pub fn Tune.sounded_out(self) -> Text {
  var parts = @syllables
  parts[@beat] = parts[@beat].upper_ascii()
  parts.join("-")
}

// As it's sung, and marked as `Phrase` reads it.
pub fn Tune.marked(self) -> Text {
  var parts = @syllables
  parts[0] = phrase.capitalized(parts[0])
  parts[@beat] = "*{parts[@beat]}"
  "'{parts.join("-")}'"
}
