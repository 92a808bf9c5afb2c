// Rhyme goes by ear and not by spelling, so it's looked up in stock/rhymes.txt.
import ./stock

// Words rhyme if they end in the same sound, and come at it from a different onset.
pub data Ending { sound: Int, onset: Int }

const rhymes_file: [u8] = embed "stock/rhymes.txt"
const endings = read_endings(rhymes_file)

fn read_endings(file: [u8]) -> Map<Text, Ending> {
  var found = Map<Text, Ending>()
  for sound, row in stock.rows(file) {
    for onset, alike in row[0].words().list() {
      for word in alike.split('/') {
        if found.has(word) { panic("a word is listed twice in rhymes.txt") }
        found[word] = Ending { sound, onset }
      }
    }
  }

  found
}

// Returns none for a word that the tuners have no rhyme for.
pub fn ending_of(word: Str) -> Ending? { endings.get(word) }

pub fn Ending.rhymes_with(self, other: Ending) -> Bool {
  @sound == other.sound and @onset != other.onset
}

// Both words are in one row of the stock, and no slash joins them.
pub spec fn is_true_rhyme(first: Str, second: Str) -> Bool {
  endings.get(first) is some(a)
    and endings.get(second) is some(b)
    and a.sound == b.sound
    and a.onset != b.onset
}

pub fn rhymes(first: Str, second: Str) -> Bool {
  claim result == is_true_rhyme(first, second)

  // No tuner gets away with rhyming a word with itself.
  claim if first == second { not result }

  ending_of(first) is some(a) and ending_of(second) is some(b) and a.rhymes_with(b)
}

expect rhymes("metal", "settle") and rhymes("settle", "metal")
expect not rhymes("metal", "king")
expect not rhymes("ignite", "tonight") and not rhymes("correction", "direction")
expect not rhymes("upright", "bright")  // The stress is in the wrong place.
