// Tests of the contest by order, many of them against the slow model in model.tests.
import ./boast { boasts }
import ./draft { Sketch }
import ./grammar { Slot }
import ./model
import ./phrase { Phrase }
import ./rhyme
import ./samples { boasts_about, label_reading, shapes, taught, texts }
import ./taste { Taste }
import ./verse { Line }

// A contest on its second drum, where Fitz has an answer to make.
fn second_drum(seed: Int) -> Contest {
  var contest = Contest(seed)
  _ = contest.play_round()
  contest.name_winner(:ivy)
  contest
}

// The same, where Fitz has to quote a boast about a tune, and both are keeping its word again.
fn taught_second_drum(seed: Int, shape: u8) -> Contest {
  var contest = Contest(seed)
  tune = taught(shapes[Int(shape) % shapes.size])
  _ = contest.teach(tune)
  _ = contest.play_round()
  contest.name_winner(:ivy)
  _ = contest.keep(tune.word())
  contest
}

// Only one boast has "spoon", so a tuner who keeps it can't drop that boast. On this drum Fitz has
// it in one line and Ivy in the other.
fn contest_keeping_spoon() -> Contest {
  for seed in 0..100 {
    var contest = Contest(seed)
    _ = contest.keep("spoon")
    _ = contest.play_round()
    if contest.verses.map(verse => verse.lines()[0].has_word("spoon")) == [false, true] {
      return contest
    }
  }

  panic("the tuners always put it in the same line")
}

fn both_have(contest: Contest, word: Text) -> Bool {
  contest.verses.all(verse => phrase.words_of(texts(verse.couplets[0]).join(" ")).has(word))
}

fn boasts_sung(contest: Contest, tuner: Tuner) -> List<Size> {
  contest.verse(tuner).couplets[0].lines.filter_map(line => line.boast())
}

// Up to `most` words that stand together in one of Fitz's lines.
fn any_run(contest: Contest, most: Int, edit rng: random.Rng) -> List<Text> {
  words = (rng.choice(contest.verse(:fitz).lines()) else panic("a verse has lines")).words()
  words[rng.below(words.size)..].first_items(1 + rng.below(most)).list()
}

// A word from a boast that rhymes with Fitz's quotation, or is that very one. These are the words
// that drive both of his couplets to the same few boasts.
fn crowding_word(contest: Contest, edit rng: random.Rng) -> Text {
  quote = contest.verse(:fitz).couplets[1].lines[0].form.choices_in(:tail)[1].phrase.words
  rivals = boasts_about(none).map(sung => sung.words()).filter(words => {
    words == quote or rhyme.rhymes(words[words.size - 1], quote[quote.size - 1])
  })

  words = rivals[rng.below(rivals.size)]
  words[words.size - 1 - rng.below(2)]
}

fn repeats_in(lines: [Line]) -> Int {
  sung = lines.filter_map(line => line.boast())
  sung.size - Set.of(sung).size
}

fn repeats(contest: Contest) -> Int { repeats_in(contest.verse(:fitz).lines()) }

// --- Rounds

fn sound_of(line: Line) -> Int? { rhyme.ending_of(try line.last_word())?.sound }

// A whack at a line's number drops its boast, so it shows whether the boast can go.
fn can_drop_a_boast(contest: Contest, tuner: Tuner) -> Bool {
  [1, 2].any(number => {
    var trial = contest
    _ = trial.whack([tuner], :line(number)) catch _ { return false }
    true
  })
}

test "a round leaves both verses finished, and the next changes them both" (seed: u32) {
  set_time_limit(120s)
  var contest = Contest(seed)
  _ = contest.play_round()
  before = contest.verses
  _ = contest.play_round()
  for side in 0..2 {
    expect before[side].is_finished() and contest.verses[side].is_finished()
    expect texts(before[side].couplets[0]) != texts(contest.verses[side].couplets[0])
  }
}

test "the tuners take turns" {
  var contest = Contest(1)
  strokes = contest.play_round()
  expect strokes[0].tuner != strokes[1].tuner and strokes[0].tuner == strokes[2].tuner
}

test "blows stretch, sink and swap, and often knock the neighbor out of rhyme" {
  var contest = Contest(1), strokes = List<Stroke>()
  for _ in 0..20 {
    strokes += contest.play_round() + contest.play_round()
    contest.name_winner(:ivy)
  }

  for move in stroke.Move.all {
    expect strokes.count(blow => blow.change().move() == move) * 12 >= strokes.size
  }

  expect strokes.count(blow => blow.effect() == :knocks_out_rhyme) * 7 >= strokes.size
}

test "over ten drums, the tuners seldom repeat a boast or borrow one" {
  var contest = Contest(each(0..3)), sung = List<Size>(), borrowed = 0
  for _ in 0..10 {
    _ = contest.play_round()
    for tuner in Tuner.all {
      sung += boasts_sung(contest, tuner)
      borrowed += boasts_sung(contest, tuner).count(at => boasts[at].voice == tuner.rival())
    }

    contest.name_winner(:ivy)
  }

  expect Set.of(sung).size >= sung.size - 1 and borrowed == 0
}

test "a later round mostly finds a new rhyme" {
  var contest = Contest(1), new_rhymes = 0
  for _ in 0..20 {
    _ = contest.play_round()
    first = contest.verse(:ivy).lines()
    _ = contest.play_round()
    if sound_of(first[0]) != sound_of(contest.verse(:ivy).lines()[0]) { new_rhymes += 1 }
    contest.name_winner(:ivy)
  }

  expect new_rhymes >= 15
}

test "a tuner whose kept word pins one boast drops the other" {
  var contest = Contest(117)
  _ = contest.play_round()
  _ = contest.keep("street")
  for _ in 0..4 {
    before = boasts_sung(contest, :ivy)
    _ = contest.play_round()
    expect before.any(boast => not boasts_sung(contest, :ivy).has(boast))
  }
}

test "in a later round a tuner drops a boast, or else has none that can go and strikes no blow" (
  seed: u32,
  drawn: [u8; 3],
) {
  set_time_limit(120s)
  var contest = Contest(seed)
  _ = contest.play_round()
  for turn, which in drawn {
    // A line's last words are the likeliest to pin its boast.
    words = contest.verses[Int(which) % 2].lines()[turn % 2].words()
    _ = contest.keep(words[words.size - 1 - Int(which) / 2 % 3]) catch _ {}

    before = copy contest
    strokes = contest.play_round()
    for tuner in Tuner.all {
      if can_drop_a_boast(before, tuner) {
        expect boasts_sung(before, tuner).any(boast => not boasts_sung(contest, tuner).has(boast))
      } else {
        expect strokes.all(stroke => stroke.tuner != tuner)
      }
    }
  }
}

// --- Keep

test "a word kept before the first round lasts through later ones" (seed: u32, which: u8) {
  set_time_limit(120s)
  var contest = Contest(seed)
  words = phrase.words_of(contest.label.text())
  word = words[Int(which) % words.size]
  expect contest.keep(word).is_empty()
  for _ in 0..2 {
    _ = contest.play_round()
    expect both_have(contest, word)
  }
}

test "a word that only one tuner has is worked into the other's verse" {
  var contest = Contest(each(0..10))
  _ = contest.play_round()
  words = contest.verse(:fitz).couplets[0].lines[0].words()
  word = words.last_where(w => not contest.verse(:ivy).has_word(w)) else panic("the verses differ")
  strokes = contest.keep(word)
  expect both_have(contest, word) and strokes.all(stroke => stroke.tuner == :ivy)
}

test "a word that can't be kept is refused" {
  var contest = Contest(1)
  _ = contest.play_round()
  expect contest.keep("banana") fails :unknown_word("banana")
  _ = contest.keep("thunder")
  expect contest.keep("thunder") fails :already_kept("thunder")
  expect contest.keep("spoon") fails :cannot_keep("spoon")  // They'd have to rhyme.
  expect contest.kept == ["thunder"] and both_have(contest, "thunder")
}

test "a word is kept only on its own drum" {
  var contest = Contest(1)
  _ = contest.keep("thunder")
  _ = contest.play_round()
  contest.name_winner(:fitz)
  expect contest.kept == [] and contest.verse(:fitz).couplets[0].kept == []
}

test "a tuner borrows the rival's boast for a kept word that only it has" {
  var contest = Contest(1)
  _ = contest.play_round()
  borrowing = contest.keep("spoon").filter(stroke => stroke.borrows_boast())
  expect borrowing.map(stroke => stroke.tuner) == [:ivy]
}

// Fitz has "ring" in line 1 and "comb" in line 2. To sing "will" as he does, Ivy has to move each
// of those words to her other line, without losing either on the way.
test "a word is kept though the boasts have to change places for it" {
  var contest = Contest(2448)
  _ = contest.keep("keep")
  _ = contest.play_round()
  _ = contest.keep("comb")
  _ = contest.whack([:ivy], :words(["foam"]))
  _ = contest.keep("ring")
  expect contest.verse(:fitz).has_word("will")
  _ = contest.keep("will")
  expect both_have(contest, "will")
}

// Both tuners have the same grammar, so a verse that one of them sings is open to the other.
test "no word or whack is refused where the rival's verse shows how it's done" (
  seed: u32,
  model: Tuner,
) {
  set_time_limit(120s)
  var contest = Contest(seed), rng = random.new(seed)
  _ = contest.play_round()
  var words = Set.of(contest.verse(model).lines().flat_map(line => line.words())).keys()
  rng.shuffle(edit words)
  for word in words {
    expect contest.keep(word) succeeds

    line = rng.below(2)
    if not boasts_sung(contest, model).has(boasts_sung(contest, model.rival())[line]) {
      expect contest.whack([model.rival()], :line(line + 1)) succeeds
    }
  }
}

// --- Teach

const other_shapes: List<Text> = [
  "rum", "SO-ca", "ba-ZAAR", "HUR-ri-cane", "to-BA-go", "ma-ga-ZINE",
]

test "two taught words fit a label, before or after a round, for the winner and the loser" (
  seed: u32,
  which: [u8; 2],
  is_sung: Bool,
) {
  set_time_limit(120s)
  var contest = second_drum(seed)
  if is_sung { _ = contest.play_round() }
  tunes = [taught(shapes[Int(which[0]) % 6]), taught(other_shapes[Int(which[1]) % 6])]
  for tune in tunes { expect contest.teach(tune).is_learned }

  _ = contest.play_round()
  for verse in contest.verses {
    expect tunes.all(tune => verse.lines().any(line => line.tune() == tune))
  }
}

test "a spare wording comes in only if the tunes leave no other way" {
  var couplet = verse.from_label(label_reading("Open slowly.", "Keep dry."))
  var rng = random.new(each(0..4))
  for count, typed in ["tri-ni-DAD", "ma-ga-ZINE"] {
    couplet = couplet.with_tune(taught(typed))
    couplet.keep(taught(typed).word())
    sketch = Sketch.of(couplet, Taste(:ivy, couplet, Heard(), edit rng)) else panic("no verse")
    expect sketch.struck_choices().count(choice => choice.favor == :last_resort) == count
  }
}

test "each tuner boasts of a tune in their own voice, and finds a new boast when it's whacked" {
  var contest = Contest(each(0..2))
  tune = taught(each(shapes))
  _ = contest.teach(tune)
  _ = contest.play_round()
  for tuner in Tuner.all {
    before = copy contest.verse(tuner).lines().filter(line => line.tune() == tune)
    _ = contest.whack([tuner], :words([tune.word()]))
    after = contest.verse(tuner).lines().filter(line => line.tune() == tune)
    expect not after.is_empty() and after.all(line => line.boast() != before[0].boast())
    expect before.all(line => boasts[line.boast() else panic("no boast")].voice == tuner)
  }
}

// --- Whacks, and when they're refused

test "with no word kept, any word of a verse can be whacked" (seed: u32, tuner: Tuner, which: u8) {
  set_time_limit(120s)
  var contest = Contest(seed)
  _ = contest.play_round()
  before = copy contest.verse(tuner)
  words = phrase.words_of(texts(before.couplets[0]).join(" "))
  pointer = Pointer.words([words[Int(which) % words.size]])
  (_, spot) = before.spot_at(pointer) else panic("the word is in the verse")

  strokes = contest.whack([tuner], pointer)
  expect strokes[0].spot == spot and strokes.all(stroke => stroke.tuner == tuner)
  expect contest.verse(tuner).couplets[0].choice(spot).phrase.words
    != before.couplets[0].choice(spot).phrase.words
}

test "a whack at a line's number drops its boast, from both verses if no tuner is named" {
  var contest = Contest(each(0..5))
  _ = contest.play_round()
  before = contest.verses
  _ = contest.whack(Tuner.all, :line(2))
  for side in 0..2 {
    dropped = before[side].couplets[0].lines[1].boast()
    expect contest.verses[side].couplets[0].lines.all(line => line.boast() != dropped)
  }
}

test "an answer can be whacked, but the quote in it stands" {
  var contest = Contest(2)
  _ = contest.play_round()
  contest.name_winner(:fitz)
  _ = contest.play_round()
  retort = contest.verse(:ivy).lines()[3].choice(:body).phrase.words
  expect contest.whack([:ivy], :words(retort))[0].part == 1
  expect contest.whack([:ivy], :line(3)) fails :cannot_whack(:ivy)
}

test "a whack at both is taken by the only tuner who has the spot" {
  var contest = Contest(1)
  _ = contest.play_round()
  before = copy contest
  words = contest.verse(:ivy).lines()[0].words()
  expect contest.whack(Tuner.all, :words(words)).all(stroke => stroke.tuner == :ivy)
  expect contest.verse(:fitz) == before.verse(:fitz) and contest.verse(:ivy) != before.verse(:ivy)
}

test "a whack lands though the boasts have to change places for it" {
  var contest = Contest(675)
  for word in ["leak", "to"] { _ = contest.keep(word) }
  _ = contest.play_round()
  for word in ["your", "speak", "is"] { _ = contest.keep(word) }
  _ = contest.whack([:ivy], :words(["style"]))
  expect not contest.verse(:ivy).has_word("style")
}

test "a whack is refused if it's too early, points at nothing, or would lose a kept word" {
  var contest = Contest(1)
  expect contest.whack([:ivy], :line(1)) fails :not_hammered_yet

  _ = contest.keep("spoon")  // Only one boast has it.
  _ = contest.play_round()
  expect contest.whack([:ivy], :line(3)) fails :no_such_spot
  expect contest.whack([:ivy], :words(["banana"])) fails :no_such_spot
  expect contest.whack([:ivy], :words(["spoon"])) fails :cannot_whack(:ivy)
}

test "a whack at both is refused if either can't take it, and the other's work is dropped" {
  var contest = contest_keeping_spoon()
  before = copy contest
  expect contest.whack(Tuner.all, :line(1)) fails :cannot_whack(:ivy)
  expect contest.whack(Tuner.all, :line(2)) fails :cannot_whack(:fitz)
  expect contest.verses == before.verses and contest.mood.heard == before.mood.heard

  // Each could have taken the whack that the other couldn't.
  expect not contest.whack([:fitz], :line(1)).is_empty()
  expect not contest.whack([:ivy], :line(2)).is_empty()
}

test "the evening goes on as if a refused order had never been given" {
  var refused = contest_keeping_spoon(), untouched = copy refused
  expect refused.whack(Tuner.all, :line(1)) fails :cannot_whack(:ivy)
  expect refused.keep("thunder") fails :cannot_keep("thunder")
  expect refused.play_round().size == untouched.play_round().size
  expect refused.verses.map(verse => texts(verse.couplets[0]))
    == untouched.verses.map(verse => texts(verse.couplets[0]))
}

// --- Whacks: losing the whacked words

fn check_shedding(start: Contest, seed: Int) {
  var contest = copy start, rng = random.new(seed)
  _ = contest.play_round()
  for turn in 0..12 {
    if turn % 4 == 3 {
      _ = contest.keep(any_run(contest, 1, edit rng)[0]) catch _ {}
    }

    words = any_run(contest, 1 + turn % 3, edit rng)
    (part, spot) = contest.verse(:fitz).spot_at(:words(words)) else panic("the words are there")
    before = copy contest.verse(:fitz).couplets[part]
    _ = contest.whack([:fitz], :words(words)) catch _ {
      expect model.whacked_pairs(before, spot, []) == []
      continue
    }

    // A kept word needn't move to the other line.
    if words is [word]
        and before.kept.has(word)
        and not before.lines[1 - spot.line].has_word(word) {
      continue
    }

    if model.has_run(contest.verse(:fitz).couplets[part].lines[spot.line], words) {
      expect (words, model.whacked_pairs(before, spot, words)) == (words, [])
    }
  }
}

test "a tuner who is whacked for a word doesn't bring it straight back in another boast" {
  var contest = Contest(1), whacks = 0
  for _ in 0..20 {
    _ = contest.play_round()
    for tuner in Tuner.all {
      line = contest.verse(tuner).lines()[0]
      boasted = line.choice(line.boast_slot()).phrase.words
      word = boasted.first_where(w => w is "my" | "your" | "i") else continue
      if line.words().count(w => w == word) > 1 { continue }
      _ = contest.whack([tuner], :words([word]))
      expect not contest.verse(tuner).lines()[0].has_word(word)
      whacks += 1
    }

    contest.name_winner(:ivy)
  }

  expect whacks >= 15
}

test "whacked words leave their line, unless no verse is without them" (seed: u32) {
  set_time_limit(120s)
  check_shedding(second_drum(seed), seed)
}

test "beside a taught word, whacked words leave their line, unless no verse is without them" (
  seed: u32,
  shape: u8,
) {
  set_time_limit(120s)
  check_shedding(taught_second_drum(seed, shape), seed)
}

// --- Whacks: sparing the other lines

// The boasts that a fresh change of Fitz's can't bring in, after these blows on the drum.
fn stale_boasts(struck: [Stroke]) -> List<Size> {
  List.filled_by(boasts.size, at => Size(at)).filter(at => boasts[at].voice == :ivy)
    + struck.filter_map(stroke => stroke.after.choice(stroke.spot).boast)
}

// The whack may cost more than a fresh change only if that gets rid of the words, or of a repeat.
fn check_sparing(edit contest: Contest, pointer: Pointer, struck: [Stroke]) -> List<Stroke> {
  before = copy contest.verse(:fitz)
  (part, spot) = before.spot_at(pointer) else panic("the spot is there")
  fresh = model.fresh_lines(before.couplets[part], spot, stale_boasts(struck))
  strokes = contest.whack([:fitz], pointer) catch _ {
    expect fresh == []
    return []
  }

  (was, now, index) = (before.lines(), contest.verse(:fitz).lines(), 2 * part + spot.line)
  words = pointer.words_meant()
  as_good = fresh.filter(line => {
    (model.has_run(now[index], words) or not model.has_run(line, words))
      and repeats_in(was[..index] + [line] + was[index + 1..]) <= repeats_in(now)
  })

  if as_good.is_empty() { return strokes }
  for at, line in was {
    if at != index { expect now[at].text() == line.text() }
  }

  expect (now[index].text(), as_good.has(now[index])) == (now[index].text(), true)
  if as_good.any(
    line => Slot.all.all(it => it == spot.slot or line.pick(it) == was[index].pick(it))
  ) {
    expect strokes.map(stroke => stroke.spot) == [spot]
  }

  strokes
}

fn check_sparing_whacks(start: Contest, seed: Int) {
  var contest = copy start, rng = random.new(seed)
  var struck = contest.play_round()
  for _ in 0..10 {
    struck += match rng.below(8) {
      0 => contest.keep(crowding_word(contest, edit rng)) catch _ { [] }
      1 => contest.keep(any_run(contest, 1, edit rng)[0]) catch _ { [] }
      2 => contest.play_round()
      3 | 4 => check_sparing(edit contest, :line(1 + rng.below(4)), struck)
      else => check_sparing(edit contest, :words(any_run(contest, 2, edit rng)), struck)
    }

    // A boast has still been struck, though its verse is given up.
    if rng.chance(0.2) {
      contest.undo(:fitz) catch _ {}
    }
  }
}

test "a whack costs no line and no blow that a fresh change would spare" (seed: u32) {
  set_time_limit(120s)
  check_sparing_whacks(second_drum(seed), seed)
}

test "beside a taught word, a whack costs no line and no blow that a fresh change would spare" (
  seed: u32,
  shape: u8,
) {
  set_time_limit(120s)
  check_sparing_whacks(taught_second_drum(seed, shape), seed)
}

// --- Repeats, after any order

fn open_pairs(verse: Verse) -> List<List<[Size; 2]>> {
  verse.couplets.map(couplet => model.boast_pairs(couplet, (_, _) => true))
}

fn fewest_repeats(verse: Verse) -> Int? {
  pairs = open_pairs(verse)
  model.fewest_repeats(pairs[0], pairs[1])
}

// Either couplet could have taken the word.
fn check_keep(edit contest: Contest, word: Text) {
  before = copy contest.verse(:fitz)
  _ = contest.keep(word) catch _ { return }
  if not contest.is_hammered() { _ = contest.play_round() }
  if repeats(contest) == 0 { return }

  expect repeats(contest)
    == [0, 1]
      .filter_map(part => {
        var keeping = copy before
        keeping.couplets[part].keep(word)
        fewest_repeats(keeping)
      })
      .min()
}

// Getting rid of the judge's words comes first.
fn check_whack(edit contest: Contest, pointer: Pointer) {
  before = copy contest.verse(:fitz)
  (part, spot) = before.spot_at(pointer) else panic("the spot is there")
  _ = contest.whack([:fitz], pointer) catch _ {
    expect model.whacked_pairs(before.couplets[part], spot, []) == []
    return
  }

  if repeats(contest) == 0 { return }

  words = pointer.words_meant()
  is_shed = not model.has_run(contest.verse(:fitz).couplets[part].lines[spot.line], words)
  var pairs = open_pairs(before)
  pairs[part] = model.whacked_pairs(before.couplets[part], spot, if is_shed { words } else { [] })
  expect repeats(contest) == model.fewest_repeats(pairs[0], pairs[1])
}

fn check_round(edit contest: Contest) {
  before = copy contest
  _ = contest.play_round()
  if repeats(contest) > 0 {
    expect repeats(contest) == fewest_repeats(before.verse(:fitz))
  }

  if before.is_hammered() and repeats(before) == 0 {
    expect contest.verse(:fitz).couplets[1] == before.verse(:fitz).couplets[1]
  }
}

fn check_repeats(start: Contest, seed: Int) {
  var contest = copy start, rng = random.new(seed)
  if rng.chance(0.5) { check_keep(edit contest, crowding_word(contest, edit rng)) }
  check_round(edit contest)
  for _ in 0..8 {
    match rng.below(6) {
      0 | 1 => check_keep(edit contest, crowding_word(contest, edit rng))
      2 => check_whack(edit contest, :line(4))
      3 => check_whack(edit contest, :line(1 + rng.below(2)))
      4 => check_whack(edit contest, :words(any_run(contest, 2, edit rng)))
      else => check_round(edit contest)
    }
  }
}

test "no boast stands twice in a verse, if any verse that obeys the judge avoids it" (seed: u32) {
  set_time_limit(120s)
  check_repeats(second_drum(seed), seed)
}

test "no boast about a tune stands twice in a verse, if it can be avoided" (seed: u32, shape: u8) {
  set_time_limit(120s)
  check_repeats(taught_second_drum(seed, shape), seed)
}

// --- Undo

// The fewest repeats that the kept words force, if each stays in its couplet of either verse.
fn forced_repeats(earlier: Verse, now: Verse) -> Int? {
  [earlier, now].filter_map(verse => fewest_repeats(verse)).min()
}

// A refusal is judged by the verse that an excused undo would have brought back.
fn check_undo(edit contest: Contest, is_excused: Bool) -> Bool {
  var excused = Contest { ..contest, is_repeat_excused: [true, true] }
  excused.undo(:fitz) catch _ { return false }
  is_needless = repeats(excused) > 0
    and repeats(excused) != forced_repeats(excused.verse(:fitz), contest.verse(:fitz))
  if is_needless and not is_excused {
    expect contest.undo(:fitz) fails :would_repeat(:fitz)
    return false
  }

  contest.undo(:fitz)
  true
}

test "an undo brings back a repeat just when kept words or a whack still excuse it" (seed: u32) {
  set_time_limit(120s)
  var contest = second_drum(seed), rng = random.new(seed), is_excused = false
  _ = contest.keep(crowding_word(contest, edit rng)) catch _ {}
  _ = contest.play_round()
  for _ in 0..10 {
    var is_obeyed = true
    match rng.below(4) {
      0 => _ = contest.keep(crowding_word(contest, edit rng)) catch _ { is_obeyed = false }
      1 => _ = contest.play_round()
      else => _ = contest.whack([:fitz], :line(4)) catch _ { is_obeyed = false }
    }

    if is_obeyed { is_excused = false }
    for _ in 0..rng.below(3) {
      if check_undo(edit contest, is_excused) { is_excused = true }
    }
  }
}

// --- Verdicts

test "a winner is named only after a round, and then a new drum rolls in" {
  var contest = Contest(1)
  first = contest.label
  expect contest.name_winner(:ivy) fails :not_hammered_yet

  _ = contest.play_round()
  contest.name_winner(:ivy)
  expect contest.wins == [0, 1] and contest.drum_number() == 2 and contest.label != first
  expect texts(contest.verse(:ivy).couplets[0]).join(" ") == contest.label.text()
}

test "the loser's next verse quotes the winner's and retorts, and the winner's doesn't" (
  seed: u32,
  winner: Tuner,
) {
  set_time_limit(120s)
  var contest = Contest(seed)
  _ = contest.play_round()
  winning = texts(contest.verse(winner).couplets[0]).join(" ").lower_ascii()
  contest.name_winner(winner)
  for _ in 0..2 {
    _ = contest.play_round()
    answering = contest.verse(winner.rival()).lines()[2].text()
    quote = answering.split('"').get(1) else panic("there's no quote")
    expect winning.contains(quote.trim_suffix(".").lower_ascii())
    expect contest.verse(winner).lines().size == 2

    quoted = boasts.first_where(boast => Phrase(boast.marked).words == phrase.words_of(quote))
      else panic("no such boast")
    expect contest.verse(winner.rival()).lines()[3].words().starts_with(Phrase(quoted.retort).words)
  }
}
