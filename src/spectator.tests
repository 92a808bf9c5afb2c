// The Spectator follows an evening by nothing but what's printed, and holds the tuners to the
// rules. It says those rules a second time, so keep it apart from the code that it checks.
import ./boast { Tuner, boasts }
import ./ear { Named }
import ./evening { couplet_refusal, excuses_in, link_refusal, too_early, verses_in }
import ./phrase { Phrase, words_of }
import ./rhyme
import ./show
import ./yard { Yard }

// What someone in the crowd knows: the words of the label, and of each tuner's lines.
pub type Spectator {
  label: List<List<Text>> = [],
  pub readonly lines: [List<List<Text>>; 2] = [[], []],
  earlier: [List<List<Text>>?; 2] = [none, none],  // each tuner's lines before they last changed
  pub readonly kept: List<Text> = [],
  is_sung: Bool = false,  // whether this drum has had a round
  score: [Int; 2] = [0, 0],
  loser: Int? = none,
  winning_boasts: List<List<Text>> = [],           // the words of those that the loser may quote
  stresses: Map<Text, List<Bool>> = Map(),         // of each taught word, as it was last tried over
  quoted_stresses: Map<Text, List<Bool>> = Map(),  // the same, as they were at the last verdict
}

// Watches the yard open.
pub fn Spectator.new(edit yard: Yard) -> Spectator {
  var spectator = Spectator {}
  spectator.watch(yard.open())
  spectator
}

fn Spectator.words(self, side: Int) -> List<Text> { @lines[side].flatten() }

// --- Giving orders

// One order from the judge. Words are picked from what's on the drums, so that most of them land.
pub type Step =
  | round
  | keep(u8)
  | teach(u8)          // one of `lessons`
  | recall(u8)         // keeps one of `lessons`, which may have been taught
  | whack(Tuner?, u8)  // for both tuners, if it names neither
  | whack_line(Tuner?, u8)
  | undo(Tuner)
  | winner(Tuner)

// There are few words, so that they're often taught again with another beat.
pub const lessons: List<Text> = [
  "fire", "FI-re", "MAN-go", "man-GO", "CAR-ni-val", "car-NI-val", "car-ni-VAL", "pan-YARD",
  "spoon",
]

pub fn lesson_word(which: u8) -> Text { any_of(lessons, which).replace("-", "").lower_ascii() }

pub fn any_of(words: [Text], which: u8) -> Text { words[Int(which) % words.size] }

// Plays a whole evening in front of a Spectator.
pub fn play(seed: Int, steps: [Step]) {
  var yard = Yard(seed), spectator = Spectator(edit yard)
  for step in steps { spectator.judge(edit yard, step) }
}

pub fn Spectator.judge(edit self, edit yard: Yard, step: Step) {
  either = @words(0) + @words(1)
  match step {
    :round => @call_round(edit yard)
    :keep(which) => @watch(yard.hear("keep {any_of(either, which)}"))
    :teach(which) => @chalk(edit yard, "teach {any_of(lessons, which)}", lesson_word(which))
    :recall(which) => @chalk(edit yard, "keep {lesson_word(which)}", lesson_word(which))
    :whack(some(tuner), which) => @whack(edit yard, tuner, :word(any_of(@words(Int(tuner)), which)))
    :whack(none, which) => @whack(edit yard, none, :word(any_of(either, which)))
    :whack_line(named, which) => @whack(edit yard, named, :line(which % 4 + 1))
    :undo(tuner) => @undo(edit yard, tuner)
    :winner(tuner) => @watch(yard.hear(tuner.name))
  }

  @look(edit yard)
}

// This would show a change that no blow announced, even after a refusal.
fn Spectator.look(edit self, edit yard: Yard) {
  shown = yard.hear("show")
  expect shown[0].contains(" sings:") == @is_sung and excuses_in(shown) == []
  @watch(shown)
}

// A later round leaves an answer alone, except to end a repeat, and a tuner who strikes no blow in
// it says so.
fn Spectator.call_round(edit self, edit yard: Yard) {
  before = copy self
  passages = yard.hear("")
  @watch(passages)
  expect @is_sung
  if @kept.is_empty() { expect @lines.all(lines => repeats_in(lines) == 0) }
  if not before.is_sung { return }

  opening = passages[..passages.find_where(passage => passage.has('[')) else passages.size]
  for tuner in Tuner.all {
    (was, now) = (before.lines[Int(tuner)], @lines[Int(tuner)])
    expect now[2..] == was[2..] or repeats_in(now) < repeats_in(was)

    has_spoken = opening.any(passage => passage.starts_with("{tuner.title}: "))
    expect has_spoken == (now == was)
    if @kept.is_empty() {
      expect [0, 1].any(i => boasting_in(now[i]).saying != boasting_in(was[i]).saying)
    }
  }
}

// A refusal is one passage. With nothing kept, a taught word is never refused.
fn Spectator.chalk(edit self, edit yard: Yard, order: Str, word: Str) {
  passages = yard.hear(order)
  if not passages.has(show.keeping(word)) { expect passages.size == 1 }
  if @kept.is_empty() and (order.starts_with("teach") or @stresses.has(word)) {
    expect passages.has(show.keeping(word))
  }

  @watch(passages)
}

// Just the named tuner goes back, with no blow or remark, or the judge is told why not. A slow
// model in contest.tests says which repeats may come back.
fn Spectator.undo(edit self, edit yard: Yard, tuner: Tuner) {
  reply = yard.hear("undo {tuner.name}")
  if not @is_sung {
    expect reply == [too_early]
    return
  }

  earlier = copy @earlier[Int(tuner)] else {
    expect reply == ["{tuner.title} has no earlier verse on this drum."]
    return
  }

  if @kept.first_where(word => not earlier.flatten().has(word)) is some(word) {
    expect reply == ["{tuner.title} can't go back without losing \"{word}\"."]
  } else if reply == ["{tuner.title} can't go back without singing a boast twice."] {
    expect repeats_in(earlier) > 0
  } else {
    expect reply == ["{tuner.title} goes back to the earlier verse.", yard.hear("show")[0]]
    @watch(reply)
  }
}

// --- Checking whacks

// What the judge pointed at. A line's number is from 1.
pub type Aim = word(Text) | line(Int)

pub fn Spectator.whack(edit self, edit yard: Yard, named: Tuner?, aim: Aim) {
  before = copy self
  target = match aim {
    :word(word) => word
    :line(number) => "{number}"
  }

  passages = yard.hear("whack {named?.name else ""} {target}")
  @watch(passages)
  @check_whack(before, named, aim, passages[0])
  @check_excuses(before, aim, passages)
}

// The line that a whack should land on, and the place in it.
fn Spectator.find(self, side: Int, aim: Aim) -> (Int, Int)? {
  for index, line in @lines[side] {
    match aim {
      :word(word) => if line.find(word) is some(at) { return (index, at) }
      :line(number) => if number == index + 1 and not line.is_empty() {
        return (index, boasting_in(line).from)
      }
    }
  }

  none
}

// What a tuner who has the spot would have to say, to refuse a whack there.
fn Spectator.refusal(self, tuner: Tuner, aim: Aim) -> Text {
  (index, at) = @find(Int(tuner), aim) else panic("the tuner has the spot")
  boasting = boasting_in(@lines[Int(tuner)][index])
  has_link = boasting.to - boasting.from > boasting.words.size
  link_at = if boasting.from == 0 { boasting.to - 1 } else { boasting.from }
  if aim is :word(word) and has_link and at == link_at {
    link_refusal(tuner, word)
  } else {
    couplet_refusal(tuner)
  }
}

// Either each tuner who was asked and has the spot changes it, or the judge is told why not.
fn Spectator.check_whack(self, before: Spectator, named: Tuner?, aim: Aim, reply: Str) {
  if not before.is_sung {
    expect reply.starts_with("Nobody has struck") and @lines == before.lines
    return
  }

  owing = Tuner.all.filter(t => (named else t) == t and before.find(Int(t), aim) is not none)
  expect reply.starts_with("No such spot") == owing.is_empty()
  is_refused = owing.any(tuner => reply == before.refusal(tuner, aim))
  for tuner in Tuner.all {
    (was, now) = (before.lines[Int(tuner)], @lines[Int(tuner)])
    if is_refused or not owing.has(tuner) {
      expect now == was
      continue
    }

    (index, at) = before.find(Int(tuner), aim) else panic("the tuner has the spot")
    boasting = boasting_in(was[index])
    if boasting.from <= at < boasting.to {
      expect now.chunks(2)
        .list()[index / 2]
        .all(line => boasting_in(line).saying != boasting.saying)
    } else {
      expect without_boast(now[index]) != without_boast(was[index])
    }
  }
}

// A tuner says that a whacked word can't be spared just when it's still in its line.
fn Spectator.check_excuses(self, before: Spectator, aim: Aim, passages: [Text]) {
  var owed = List<Text>()
  for tuner in Tuner.all {
    side = Int(tuner)
    if aim is :word(word)
        and @lines[side] != before.lines[side]
        and before.find(side, aim) is some((index, _))
        and @lines[side][index].has(word) {
      owed.push("{tuner.title} can't spare \"{word}\", and tunes around it.")
    }
  }

  expect excuses_in(passages) == owed
  if not owed.is_empty() { expect passages.ends_with(owed + [verses_in(passages)]) }
}

// --- Checking each passage

pub fn Spectator.watch(edit self, passages: [Text]) {
  (before, was_sung) = (@lines, @is_sung)
  for passage in passages {
    rows = passage.lines()
    if passage.starts_with("Drum ") {
      @label = [3, 4].map(row => words_of(rows[row].replace("|", "")))
      @lines = [@label + [[], []], @label + [[], []]]
      @kept = []
      @is_sung = false
    } else if words_of(rows[0]) is [name, "takes", "the", "drum", ..] {
      @check_verdict(side_of(name), passage)
    } else if passage.strip_prefix("The tuners try it over: ") is some(tried) {
      syllables = tried.trim_suffix(".").split('-').list()
      @stresses[syllables.join("").lower_ascii()] = syllables.map(it => it == it.upper_ascii())
    } else if passage.starts_with("You chalk") {
      @kept.push(words_of(passage)[2])
    } else if passage.starts_with("The label said") {
      @check_verses(passage)
      @is_sung = passage.contains(" sings:")
    } else if words_of(rows[0]) is [_, name, "stretches" | "sinks" | "swaps", ..] {
      @check_blow(side_of(name), rows)
    } else if words_of(rows[0]) is [name, "goes", "back", ..] {
      @lines[side_of(name)] = @earlier[side_of(name)] else panic("there's no earlier verse")
    }
  }

  for side in 0..2 {
    if not (was_sung and @is_sung) {
      @earlier[side] = none
    } else if @lines[side] != before[side] {
      @earlier[side] = before[side]
    }
  }
}

fn side_of(name: Str) -> Int { Int(Tuner.from_name(name) else panic("no such tuner")) }

fn Spectator.check_verdict(edit self, winner: Int, passage: Str) {
  @score[winner] += 1
  expect @is_sung and passage.ends_with("Fitz {@score[0]}, Ivy {@score[1]}.")
  @loser = 1 - winner
  sung = @lines[winner][..2].map(line => boasting_in(line).words)
  taught = sung.filter(words => words.any(word => @stresses.has(word)))
  @winning_boasts = if taught.is_empty() { sung } else { taught }
  @quoted_stresses = @stresses
}

const brackets = ascii_set("[]")

// One line changes, only where the brackets are, in the way that was announced.
fn Spectator.check_blow(edit self, side: Int, rows: [Str]) {
  heading = words_of(rows[0])
  index = (heading[heading.size - 1].to_int() else panic("no line number")) - 1
  shown = rows[1..].filter(row => not row.contains("~"))
  [struck] = shown.filter(row => row.has('[')) else panic("just one line should be marked")
  [head, inside, tail] =
    struck.split_in(brackets).map(part => words_of(part)) else panic("bad marks")

  was = copy @lines[side][index]
  expect was.starts_with(head) and was.ends_with(tail) and was.size >= head.size + tail.size
  removed = was[head.size..was.size - tail.size]
  expect removed != inside
  expect heading[2]
    == if removed.is_empty() { "stretches" } else if inside.is_empty() { "sinks" } else { "swaps" }

  first = index - index % 2
  rhymed = ends_rhyme(@lines[side][first..first + 2])
  had = @kept.filter(word => @words(side).has(word))
  @lines[side][index] = head + inside + tail
  expect had.all(word => @words(side).has(word))

  rhymes = ends_rhyme(@lines[side][first..first + 2])
  neighbor = 2 * first + 2 - index
  expect rows.any(row => row.contains("That rings")) == (rhymes and not rhymed)
  expect rows.any(row => row.contains("knocks line {neighbor} out")) == (rhymed and not rhymes)
  expect shown.map(row => words_of(row))
    == @lines[side][first..first + 2].filter(line => not line.is_empty())
}

// The verses that are sung are the ones that the blows made, and they keep the rules.
fn Spectator.check_verses(self, passage: Str) {
  heading = passage.split_text("\n\n")[0].lines().map(row => words_of(row.cut(':').1 else ""))
  expect heading[0] == @label.flatten() and heading[1..].flatten() == @kept

  for side, block in passage.split_text("\n\n")[1..] {
    sung = block.lines()[1..].map(row => words_of(row))
    expect sung == @lines[side].filter(line => not line.is_empty())
    expect @kept.all(word => @words(side).has(word))
    for index, row in block.lines()[1..] {
      expect (row, ear.can_be_sung(sung[index], @tune_in(row, index == 2))) == (row, true)
    }

    expect sung.chunks(2).all(pair => ends_rhyme(pair))
    boasted = sung.map(line => boasting_in(line).saying)
    expect boasted.chunks(2).all(pair => pair[0] != pair[1])

    expect sung.size == if side == @loser { 4 } else { 2 }
    if side == @loser {
      quote = block.lines()[3].split('"').get(1) else panic("there's no quotation")
      expect words_of(quote) == boasting_in(sung[2]).words and @winning_boasts.has(words_of(quote))
      if not @is_sung { expect sung[3].starts_with(boasted[2].retort) }
    }

    for index, printed in @label {
      telling = telling_words(printed)
      expect 2 * telling.count(word => sung[index].has(word)) > telling.size
    }
  }
}

// A tune has a capital and single quotes, and is kept unless it's quoted. No other word has them.
fn Spectator.tune_in(self, row: Str, is_quotation: Bool) -> Named? {
  words = words_of(row)
  marked = row.words().map(word => word.trim_prefix("\"")).filter(word => word.starts_with("'"))
  at = boasting_in(words).tune_at else {
    expect marked == []
    return none
  }

  expect marked == ["'{phrase.capitalized(words[at])}'"] and (is_quotation or @kept.has(words[at]))
  taught = if is_quotation { @quoted_stresses } else { @stresses }
  Named { at, stresses: taught.get(words[at]) else panic("the word was never taught") }
}

// --- Reading a line

// The crowd has heard all of the stock's boasts before. A ~ in one stands for any word.
pub data Saying { boast: List<Text>, retort: List<Text> }

const sayings: List<Saying> = boasts.map(boast => Saying {
  boast: Phrase(boast.marked).words,
  retort: Phrase(boast.retort).words,
})

fn Saying.fits(self, words: [Text]) -> Bool {
  words.size == @boast.size
    and every at in 0..words.size { @boast[at] == words[at] or @boast[at] == "~" }
}

// A finished line's boast, and where it stands, along with any word that links it to the rest.
pub data Boasting { saying: Saying, words: List<Text>, tune_at: Int?, from: Int, to: Int }

pub fn boasting_in(line: [Text]) -> Boasting {
  [saying] = sayings.filter(it => {
    it.fits(line.first_items(it.boast.size)) or it.fits(line.last_items(it.boast.size))
  }) else panic("a finished line has just one boast")

  is_front = saying.fits(line.first_items(saying.boast.size))
  start = if is_front { 0 } else { line.size - saying.boast.size }
  beside = line[if is_front { saying.boast.size } else { line.size - saying.boast.size - 1 }]
  size = saying.boast.size + (if beside is "and" | "but" | "for" | "so" | "while" { 1 } else { 0 })
  from = if is_front { 0 } else { line.size - size }
  Boasting {
    saying,
    words: line[start..start + saying.boast.size].list(),
    tune_at: saying.boast.find("~").map(at => start + at),
    from,
    to: from + size,
  }
}

fn without_boast(line: [Text]) -> List<Text> {
  boasting = boasting_in(line)
  line[..boasting.from] + line[boasting.to..]
}

fn repeats_in(lines: [List<Text>]) -> Int {
  sung = lines.filter(line => not line.is_empty()).map(line => boasting_in(line).saying)
  sung.size - Set.of(sung).size
}

fn ends_rhyme(pair: [List<Text>]) -> Bool {
  pair[0].last() is some(first) and pair[1].last() is some(second) and rhyme.rhymes(first, second)
}

// The words of a warning without its small print.
fn telling_words(printed: [Text]) -> List<Text> {
  var text = printed.join(" ")
  for small_print in [
    "please ", " at all times", " without warning", " under pressure", " with age",
  ] {
    text = text.replace(small_print, "")
  }

  words_of(text)
}
