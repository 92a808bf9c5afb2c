import random
import ./boast { boasts }
import ./heard { Heard }
import ./phrase { Phrase }
import ./samples { brief_label, finished_couplet, label_reading, put, texts }

fn answer_to(quote: Str) -> Couplet {
  at = boasts.find_where(boast => Phrase(boast.marked).text == quote) else panic("no such boast")
  verse.answer_to(at)
}

fn answering(label: Couplet, quote: Str, retort: Str, comeback: Str) -> Verse {
  var answer = answer_to(quote)
  put(edit answer, 0, :head, "you told the whole panyard,")
  put(edit answer, 0, :tail, "\"{phrase.capitalized(quote)}\"")
  put(edit answer, 1, :body, retort)
  put(edit answer, 1, :tail, comeback)
  Verse { couplets: [label, answer] }
}

// The only other comeback for this quotation is "my hammer is king".
fn answering_sing(label: Couplet) -> Verse {
  answering(
    label,
    "I teach steel to sing",
    "it's skipping your class",
    ", and your notes never ring",
  )
}

fn any_tastes(verse: Verse) -> List<Taste> {
  var rng = random.new(each(0..4))
  verse.couplets.map(couplet => Taste(:fitz, couplet, Heard(), edit rng))
}

fn Draft.verse(self) -> Verse { Verse { couplets: @sketches.map(sketch => sketch.end()) } }

fn Verse.times_sung(self, words: Str) -> Int {
  @lines().count(line => line.text().lower_ascii().contains(words))
}

fn whack_comeback(verse: Verse) -> Verse {
  stale = Heard().stale_boasts(:fitz)
  whack = Whack { part: 1, spot: Spot { line: 1, slot: :tail }, pointer: :line(4), stale }
  draft = whacking(verse, any_tastes(verse), whack)
  (draft else panic("the whack was refused")).verse()
}

test "a whack at the answer takes a boast from the label's couplet, if it needs that one" {
  var label = finished_couplet()
  put(edit label, 0, :tail, ", for my hammer is king")
  put(edit label, 1, :front, "")
  put(edit label, 1, :tail, "when I make this drum ring")
  whacked = whack_comeback(answering_sing(label))
  expect whacked.lines()[3].has_word("king") and whacked.times_sung("my hammer is king") == 1
  expect whacked.times_sung("your notes never ring") == 0
}

test "a whack that forces a repeat isn't refused, and the next round ends the repeat" {
  var label = finished_couplet()
  label.keep("king")
  whacked = whack_comeback(answering_sing(label))
  expect whacked.times_sung("my hammer is king") == 2 and texts(whacked.couplets[0]) == texts(label)

  expect topping(whacked, any_tastes(whacked), 0).verse().times_sung("my hammer is king") == 1
}

test "a repeat may come back only if the kept words force it, wherever the later verse has them" {
  var label = finished_couplet()
  label.keep("king")
  whacked = whack_comeback(answering_sing(label))
  tastes = any_tastes(whacked)
  expect repeats_needlessly(whacked, whacked, tastes)

  var forced = whacked
  forced.couplets[1].keep("hammer")
  expect not repeats_needlessly(forced, forced, tastes)

  var later = answering_sing(label)
  later.couplets[0].keep("hammer")
  expect repeats_needlessly(forced, later, tastes)
}

test "a tuner sits a round out sooner than repeat a boast or touch the answer" {
  var label = verse.from_label(label_reading("Keep upright.", "Do not puncture."))
  put(edit label, 0, :aside, ", professor,")
  put(edit label, 0, :tail, "; my hammer has rhymes")
  put(edit label, 1, :aside, ", old pardner,")
  put(edit label, 1, :tail, "; my top octave chimes")
  for word in ["professor", "pardner", "rhymes"] { label.keep(word) }

  // Only four boasts have this rhyme.
  sung = answering(
    label,
    "I'm right at all times",
    "you're right now and then",
    ", and your notes taste of limes",
  )
  expect topping(sung, any_tastes(sung), each(0, 1)).verse() == sung
}

test "a kept word goes to the answer only if the label's couplet would repeat a boast for it" {
  bare = Verse {
    couplets: [verse.from_label(brief_label()), answer_to("there's song in my hands")],
  }

  (word, holder) = each(("song", 1), ("ten", 1), ("my", 0))
  (part, draft) = keeping(bare, any_tastes(bare), "{word}") else panic("the word was refused")
  expect part == holder and draft.repeats() == [] and draft.verse().has_word("{word}")
}

test "a kept word goes to the answer if that saves its retort" {
  var bare = Verse { couplets: [verse.from_label(brief_label()), answer_to("I'm in such demand")] }
  bare.couplets[0].keep("hand")
  (part, draft) = keeping(bare, any_tastes(bare), "grand") else panic("the word was refused")
  expect part == 1 and draft.repeats() == []
  expect draft.verse().times_sung("they want back their money") == 1
}
