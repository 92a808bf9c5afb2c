import ./phrase { Phrase }

fn tried_over(typed: Str) -> Text { parse(typed)?.sounded_out() else "refused" }

test tried_over {
  "love"                          => "LOVE"
  "Love"                          => "LOVE"
  "MAN-go"                        => "MAN-go"
  "To-BA-gO"                      => "to-BA-go"
  "A-men"                         => "A-men"
  "tri-ni-DAD"                    => "tri-ni-DAD"
  "u-NIQUE"                       => "u-NIQUE"
  "LOVE-ly"                       => "LOVE-ly"
  "waves"                         => "WAVES"
  "loved"                         => "LOVED"
  "queue"                         => "QUEUE"
  "hmm"                           => "HMM"
  "strengths-STRENGTHS-strengths" => "strengths-STRENGTHS-strengths"
  "strengthss"                    => "refused"
  ""                              => "refused"
  "mango"                         => "refused"
  "lovely"                        => "refused"
  "leagues"                       => "refused"  // Only one ending is dropped.
  "man-go"                        => "refused"
  "Man-go"                        => "refused"
  "MAN-GO"                        => "refused"
  "A-MEN"                         => "refused"
  "MAN--go"                       => "refused"
  "-go"                           => "refused"
  "GO-"                           => "refused"
  "CAR-nival"                     => "refused"
  "pan-o-RA-ma"                   => "refused"
  "r2d2"                          => "refused"
  "ca-FÉ"                         => "refused"
  "won't"                         => "refused"
  "*go"                           => "refused"
}

// Walks the letters, and shares nothing with `is_syllable`.
fn has_one_run(letters: Str) -> Bool {
  var runs = 0, was_vowel = false
  for letter in letters.chars {
    is_vowel = letter is 'a' | 'e' | 'i' | 'o' | 'u' | 'y'
    if is_vowel and not was_vowel { runs += 1 }
    was_vowel = is_vowel
  }

  runs <= 1
}

test "a syllable has at most one run of vowels, once a silent ending is dropped" {
  var spellings: List<Text> = [""]
  for _ in 0..5 {
    spellings = spellings.flat_map(start => "aeuydst".chars.map(letter => "{start}{letter}"))
    for letters in spellings {
      is_allowed = ["", "e", "es", "ed", "ue"].any(end => {
        letters.strip_suffix(end) is some(rest) and has_one_run(rest)
      })

      expect (letters, parse(letters) is not none) == (letters, is_allowed)
    }
  }
}

test "a tune is sung with a capital, in single quotes, and with the beat that was taught" {
  (typed, text, beats) = each(
    ("love", "'Love'", "/"),
    ("MAN-go", "'Mango'", "/."),
    ("u-NIQUE", "'Unique'", "./"),
    ("CAR-ni-val", "'Carnival'", "/.."),
    ("ca-LYP-so", "'Calypso'", "./."),
    ("tri-ni-DAD", "'Trinidad'", "../"),
  )
  tune = parse(typed) else panic("it's well marked")
  expect Phrase(tune.marked())
    == Phrase { text, words: [tune.word()], stresses: beats.bytes.map(mark => mark == '/') }
}
