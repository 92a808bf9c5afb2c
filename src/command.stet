// What the judge can say.
import ./boast { Tuner }
import ./phrase

pub type Command = round | winner(Tuner) | show | help | quit

// Case and punctuation don't matter, so a word can be pasted straight from a verse.
pub fn parse(line: Str) -> Command? {
  words = phrase.words_of(line)
  match words.map(word => word[..]) {
    [] | ["go"] => :round
    ["show"] => :show
    ["help"] => :help
    ["quit"] => :quit
    [name] | ["winner", name] | [name, "wins"] => :winner(try Tuner.from_name(name))
    else => none
  }
}

expect parse("") == :round and parse("  Go! ") == :round
expect parse("Ivy") == :winner(:ivy) and parse("winner fitz") == :winner(:fitz)
expect parse("Fitz wins.") == :winner(:fitz)
expect parse("winner nobody") is none and parse("sing") is none
