// What the judge can say.
import ./boast { Tuner }
import ./phrase

pub type Command = round | keep(Text) | winner(Tuner) | show | help | quit

// Case and punctuation don't matter, so a word can be pasted straight from a verse.
pub fn parse(line: Str) -> Command? {
  words = phrase.words_of(line.replace("’", "'"))
  match words.map(word => word[..]) {
    [] | ["go"] => :round
    ["keep", word] => :keep(word)
    ["show"] => :show
    ["help"] => :help
    ["quit"] => :quit
    [name] | ["winner", name] | [name, "wins"] => :winner(try Tuner.from_name(name))
    else => none
  }
}

expect parse("") == :round and parse("  Go! ") == :round
expect parse("Ivy") == :winner(:ivy) and parse("winner fitz") == :winner(:fitz)
expect parse("Fitz wins.") == :winner(:fitz)
expect parse("winner nobody") is none and parse("sing") is none
expect parse("keep \"Won’t\"") == :keep("won't") and parse("keep") is none
