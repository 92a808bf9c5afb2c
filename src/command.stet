// What the judge can say.
import unicode
import ./boast { Tuner }
import ./phrase
import ./tune { Tune }
import ./verse { Pointer }

pub type Command =
  | round
  | keep(Text)
  | teach(Tune?)  // none if the word isn't marked as it should be
  | whack(List<Tuner>, Pointer)
  | undo(Tuner)
  | winner(Tuner)
  | show
  | help
  | quit

// Case and punctuation don't matter, so a word can be pasted straight from a verse. Only a taught
// word's capitals count.
pub fn parse(line: Str) -> Command? {
  if line.is_blank() { return :round }

  typed = phrase.bare_words(with_straight_quotes(line))
  words = typed.map(word => word.lower_ascii())
  match words.map(word => word[..]) {
    ["go"] => :round
    ["keep", word] => :keep(unhyphenated(word))
    ["teach", _] => :teach(tune.parse(typed[1]))
    ["teach", ..] => :teach(none)
    ["whack", ..] => parse_whack(words[1..].map(word => unhyphenated(word)))
    ["undo", name] => :undo(try Tuner.from_name(name))
    ["show"] => :show
    ["help"] => :help
    ["quit"] => :quit
    [name] | ["winner", name] | [name, "wins"] => :winner(try Tuner.from_name(name))
    else => none
  }
}

fn with_straight_quotes(line: Str) -> Text {
  line.replace("‘", "'").replace("’", "'").replace("“", "\"").replace("”", "\"")
}

// Drops each hyphen that's between two letters, so a word can be typed as it was taught.
fn unhyphenated(word: Str) -> Text {
  chars = word.char_list()
  var joined = ""
  for at, char in chars {
    is_inner_hyphen = char == '-'
      and [at - 1, at + 1].all(beside => chars.get(beside) is some(it) and unicode.is_letter(it))
    if not is_inner_hyphen { joined.push_char(char) }
  }

  joined
}

// With no name, the whack is for both tuners.
fn parse_whack(words: [Text]) -> Command? {
  named = Tuner.from_name((try words.first()).trim_suffix("'s"))
  tuners: List<Tuner> = if named is some(tuner) { [tuner] } else { Tuner.all.list() }
  rest = if named is none { words } else { words[1..] }
  last = try rest.last()
  is_numbered = rest.size == 1 or (rest.size == 2 and rest[0] == "line")
  if is_numbered and last.to_int() is some(number) { return :whack(tuners, :line(number)) }
  :whack(tuners, :words(rest.list()))
}

expect parse("") == :round and parse(" \t") == :round and parse("  Go! ") == :round
expect parse("Ivy") == :winner(:ivy) and parse("winner fitz") == :winner(:fitz)
expect parse("Fitz wins.") == :winner(:fitz)
expect parse("winner nobody") is none and parse("sing") is none
expect parse("keep \"Won’t\"") == :keep("won't") and parse("keep") is none
expect parse("Teach \"To-BA-go\".") is some(:teach(some(taught))) and taught.word() == "tobago"
expect parse("teach wins") is some(:teach(some(_)))
expect parse("teach") == :teach(none) and parse("teach sweet MAN-go") == :teach(none)
expect parse("whack Ivy my tenor") == :whack([:ivy], :words(["my", "tenor"]))
expect parse("whack Fitz's line 2") == :whack([:fitz], :line(2))
expect parse("whack 1") == :whack([:fitz, :ivy], :line(1))
expect parse("whack") is none and parse("whack ivy") is none
expect parse("undo fitz") == :undo(:fitz) and parse("UNDO Ivy") == :undo(:ivy)
expect parse(each("undo", "undo both", "undo ivy 1", "undo fitz ivy", "undo wins")) is none

test "the marks around the judge's words make no difference" {
  (open, close) = each(("\"", "\""), ("'", "'"), ("“", "”"), ("‘", "’"), ("[", "]"), ("(", ")"))
  stop = each("", ".", "!")
  (order, words) = each(
    ("keep", "thunder"),
    ("keep", "won't"),
    ("keep", "won’t"),
    ("teach", "ca-LYP-so"),
    ("whack ivy", "my pan's in fine fettle"),
    ("whack", "2"),
    ("undo", "ivy"),
    ("winner", "ivy"),
  )
  plain = parse("{order} {words}") else panic("the plain order is understood")
  expect parse("{order} {open}{words}{close}{stop}") == plain
  expect parse("{order} {open}{words}{stop}{close}") == plain
}

test "hyphens between the letters of a word that's kept or whacked make no difference" (
  breaks: u16,
) {
  order = each("keep", "whack", "whack Ivy")
  words = each("caLYPso", "\"Won't\"", "été", "my pan's a gem", "ivy", "line 12")
  var marked = ""
  for at, char in words.char_list() {
    before = marked.char_list().last() else ' '
    is_inside = [before, char].all(it => it is 'a'..='z' | 'A'..='Z' | 'é')
    if is_inside and (breaks >> at) & 1 == 0 { marked.push('-') }
    marked.push_char(char)
  }

  expect (marked, parse("{order} {marked}")) == (marked, parse("{order} {words}"))
}

test "a hyphen that isn't between two letters stays in the word" {
  word = each("-", "-so", "so-", "man--go", "b-52", "1-2", "pan-'s")
  expect parse("keep {word}") == :keep(word)
  expect parse("whack {word}") == :whack([:fitz, :ivy], :words([word]))
}

expect parse(each("ke-ep drum", "wh-ack 1", "undo i-vy", "i-vy", "g-o")) is none
