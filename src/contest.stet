// The contest: a drum, a verse from each tuner, and what the judge can do about them. How a tuner
// carries an order out is in work.stet.
import random
import ./boast { Tuner }
import ./draft
import ./heard { Heard }
import ./label { Label }
import ./quotation
import ./rules
import ./stroke { Stroke }
import ./tune { Tune }
import ./verse { LineIndex, Pointer, Verse }
import ./work { Mood, Work }

pub type Refusal =
  | not_hammered_yet
  | already_kept(Text)
  | unknown_word(Text)
  | cannot_keep(Text)
  | no_such_spot
  | cannot_whack(Tuner)
  | cannot_whack_link(Tuner, Text)
  | no_earlier_verse(Tuner)
  | would_lose(Tuner, Text)  // a kept word that the earlier verse lacks
  | would_repeat(Tuner)

// Who won a drum, the position in `boasts` of the one that the loser has to answer, and any tune
// that it named.
pub data Win { winner: Tuner, boast: Size, tune: Tune? }

pub type Contest {
  pub readonly label: Label,
  pub readonly verses: [Verse; 2],     // Fitz's, and then Ivy's
  pub readonly rounds: Int = 0,        // on this drum
  pub readonly kept: List<Text> = [],  // on this drum
  pub readonly wins: [Int; 2] = [0, 0],
  taught: Map<Text, Tune> = Map(),      // all evening, by word
  earlier: [Verse?; 2] = [none, none],  // each tuner's verse before it last changed
  mood: Mood,
  last_win: ProofOnly<Win?> = proof_only(none),

  // Whether each tuner's earlier verse may come back even if it has a boast twice. An undo sets it,
  // since a whack's excuse for a repeat lasts until that tuner's next round, keep or whack.
  is_repeat_excused: [Bool; 2] = [false, false],
}
  // Whenever the judge has verses to look at, they're finished, and have the kept words.
  claim if @rounds > 0 {
    every verse in @verses { rules.is_ready(verse, @kept) }
  }

  // Each verse begins with a couplet that's held to the warnings on this drum.
  claim every verse in @verses { rules.is_made_from(verse.couplets[0], @label) }

  // Each kept word is safe from blows in both verses, even before the first round.
  claim every verse in @verses {
    every word in @kept { rules.is_keeping(verse, word) }
  }

  // Whoever lost the last drum has a second couplet, which can't be finished without the quotation.
  claim if @last_win is some(win) {
    answering = @verses[Int(win.winner.rival())].couplets
    @verses[Int(win.winner)].couplets.size == 1
      and answering.size == 2
      and rules.must_quote(answering[1].lines[0].form, win.boast, win.tune)
  }

  // An earlier verse is finished too, and is held to the same warnings and the same quotation.
  claim every side in 0..2 {
    if @earlier[side] is some(verse) {
      @rounds > 0
        and rules.is_finished(verse)
        and rules.is_made_from(verse.couplets[0], @label)
        and verse.couplets.size == @verses[side].couplets.size
    }
  }

  claim if @last_win is some(win) and @earlier[Int(win.winner.rival())] is some(verse) {
    verse.couplets.size == 2
      and rules.must_quote(verse.couplets[1].lines[0].form, win.boast, win.tune)
  }

  // A verse becomes the earlier one just when its words change. The bare label never does.
  claim every method except [name_winner, undo] {
    every side in 0..2 {
      if old @rounds > 0 and not rules.reads_as(@verses[side], (old @verses)[side]) {
        rules.is_same_memory(@earlier[side], (old @verses)[side])
      } else {
        rules.is_same_memory(@earlier[side], (old @earlier)[side])
      }
    }
  }

  // Nothing but a verdict changes the drum, the score or what has to be answered.
  claim every method except [name_winner] {
    @last_win == old @last_win and @label == old @label and @wins == old @wins
  }

  // Kept words add up, and can't be taken back until the verdict.
  claim every method except [name_winner] {
    every word in old @kept { @kept.has(word) }
  }

  // A word that has been taught is remembered by its spelling, and never forgotten.
  claim every word, tune in @taught { tune.word() == word }
  claim every method {
    every word: Text {
      if (old @taught).has(word) { @taught.has(word) }
    }
  }

// The judge is never shown a line that has lost half of the warning that's printed on the drum.
pub proof fn label_survives(contest: Contest, tuner: Tuner, at: LineIndex) {
  require contest.is_hammered()

  spec warning = contest.label.warnings[at].words()
  spec sung = rules.words_in(contest.verse(tuner).couplets[0].lines[at])
  claim warning.is_empty() or 2 * warning.count(word => sung.has(word)) > warning.size
}

// A loser is never judged on a verse that doesn't quote the winner, and reply on the same rhyme.
pub proof fn loser_answers(contest: Contest, win: Win) {
  require contest.is_hammered(), contest.last_win == win

  spec answer = contest.verse(win.winner.rival()).couplets[1]
  claim rules.is_quote(rules.standing(answer.lines[0], 4), win.boast, win.tune)
    and rules.ends_rhyme(answer)
}

// For the claim below. Returns none if the undo is refused.
fn after_undo(contest: Contest, tuner: Tuner) -> Contest? {
  var after = contest
  after.undo(tuner) catch _ { return none }
  after
}

// An undo never costs the judge a verse, since a second one always brings it back.
pub proof fn undo_can_be_undone(contest: Contest, tuner: Tuner) {
  claim if after_undo(contest, tuner) is some(once) and after_undo(once, tuner) returns second {
    second is some(twice) and rules.has_same_lines(twice.verse(tuner), contest.verse(tuner))
  }
}

pub fn Contest.new(seed: Int) -> Contest {
  var rng = random.new(seed)
  first = label.generate(edit rng)
  Contest { label: first, verses: bare_verses(first), mood: Mood { heard: Heard(), rng } }
}

fn bare_verses(label: Label) -> [Verse; 2] {
  bare = Verse { couplets: [verse.from_label(label)] }
  [bare, bare]
}

pub fn Contest.verse(self, tuner: Tuner) -> read Verse { @verses[Int(tuner)] }

// Whether the verses are any more than the bare label.
pub fn Contest.is_hammered(self) -> Bool { @rounds > 0 }

pub fn Contest.drum_number(self) -> Int { @wins[0] + @wins[1] + 1 }

fn Contest.idle(self, tuner: Tuner) -> Work { Work { tuner, verse: @verse(tuner) } }

fn are_ready(verses: [Verse; 2], kept: [Text]) -> Bool {
  claim result == every verse in verses { rules.is_ready(verse, kept) }

  verses.all(verse => verse.is_finished() and kept.all(word => verse.has_word(word)))
}

// The search isn't proved, so its verses are checked before the judge sees them.
fn checked_verses(works: [Work; 2], kept: [Text]) -> [Verse; 2] {
  verses = [works[0].verse, works[1].verse]
  if not are_ready(verses, kept) { panic("a tuner stopped before the verse was finished") }
  verses
}

// Each verse that's giving way to other words becomes that tuner's earlier one.
fn remember(edit earlier: [Verse?; 2], outgoing: [Verse; 2], incoming: [Verse; 2]) {
  for side in 0..2 {
    if not incoming[side].has_same_words(outgoing[side]) { earlier[side] = outgoing[side] }
  }
}

// Puts both tuners' work on the drums. The order was for those who were `asked`, and it ends their
// excuse for a repeat even if they struck no blow.
fn Contest.accept(edit self, works: [Work; 2], kept: List<Text>, asked: [Tuner]) {
  proved require every side in 0..2 { rules.is_reworking(works[side].verse, @verses[side]) }
  proved require every work in works {
    every word in kept { rules.is_keeping(work.verse, word) }
  }

  proved require every word in @kept { kept.has(word) }
  claim @kept == kept and @rounds == old @rounds
  claim every side in 0..2 { identical(@verses[side], works[side].verse) }

  verses = checked_verses(works, kept)
  if @is_hammered() { remember(edit @earlier, @verses, verses) }
  for tuner in asked { @is_repeat_excused[Int(tuner)] = false }
  @verses = verses
  @kept = kept
}

// In the first round each tuner beats the label into a verse. In each later one, they drop a boast
// for a better one, on a new rhyme if they can, and sit it out if neither boast can go.
pub fn Contest.play_round(edit self) -> List<Stroke> {
  claim @rounds == old @rounds + 1 and @kept == old @kept

  fitz = work.for_round(:fitz, @verse(:fitz), @is_hammered(), edit @mood)
  ivy = work.for_round(:ivy, @verse(:ivy), @is_hammered(), edit @mood)
  @accept([fitz, ivy], @kept, asked: Tuner.all)
  @rounds += 1
  work.turn_about([fitz, ivy], edit @mood.rng)
}

// Has both tuners keep a word, as the name of a tune if it was taught and they need to.
pub fn Contest.keep(edit self, word: Text) -> List<Stroke> {
  claim @kept == if succeeds { old @kept + [word] } else { old @kept }
  claim if fails { identical(self, old self) }

  // A word that both tuners already sing is never refused.
  claim if old (@rounds > 0 and not @kept.has(word) and @verses.all(v => v.has_word(word))) {
    succeeds
  }

  @keep_somehow(word, @taught.get(word)).strokes
}

// What came of teaching a word. It isn't learned if the tuners could keep it without that.
pub data Lesson { is_learned: Bool, strokes: List<Stroke> }

// Has both tuners keep a word, as the name of this tune if they can't keep it as it is.
pub fn Contest.teach(edit self, tune: Tune) -> Lesson {
  claim @kept == if succeeds { old @kept + [tune.word()] } else { old @kept }
  claim if fails { identical(self, old self) }

  // A word that's learned is remembered with its new beat, and otherwise nothing is learned.
  claim if succeeds {
    if result.is_learned { @taught.get(tune.word()) == tune } else { @taught == old @taught }
  }

  @keep_somehow(tune.word(), tune)
}

// Keeps a word as it is if the tuners can, and otherwise as the name of the `fallback` tune.
fn Contest.keep_somehow(edit self, word: Text, fallback: Tune?) -> Lesson {
  proved require if fallback is some(tune) { tune.word() == word }

  strokes = @keep_as_is(word) catch refusal {
    if refusal is :already_kept(_) { fail refusal }
    return Lesson { is_learned: true, strokes: @keep_as_tune(fallback else fail refusal) }
  }

  Lesson { is_learned: false, strokes }
}

fn Contest.keep_as_tune(edit self, tune: Tune) -> List<Stroke> {
  claim @kept == if succeeds { old @kept + [tune.word()] } else { old @kept }

  var trial = copy self
  trial.learn(tune)
  proof {
    rules.alike_reads_alike(trial.verses[0], @verses[0])
    rules.alike_reads_alike(trial.verses[1], @verses[1])
    if trial.earlier[0] is some(now) and @earlier[0] is some(was) {
      rules.alike_reads_alike(now, was)
    }

    if trial.earlier[1] is some(now) and @earlier[1] is some(was) {
      rules.alike_reads_alike(now, was)
    }
  }

  strokes = trial.keep_as_is(tune.word())
  self = trial
  strokes
}

// The boasts about the tune stay in the grammar until the next drum brings a new one.
fn Contest.learn(edit self, tune: Tune) {
  claim every side in 0..2 {
    rules.reads_as(@verses[side], (old @verses)[side])
      and rules.is_same_memory(@earlier[side], (old @earlier)[side])
  }

  @verses = [@verses[0].with_tune(tune), @verses[1].with_tune(tune)]
  @earlier = [@earlier[0]?.with_tune(tune), @earlier[1]?.with_tune(tune)]
  @taught[tune.word()] = tune
}

// Keeps a word with the grammar that the tuners have. Anyone whose verse lacks it works it in at
// once, or in the first round.
fn Contest.keep_as_is(edit self, word: Text) -> List<Stroke> {
  claim @kept == if succeeds { old @kept + [word] } else { old @kept }
  claim if fails { identical(self, old self) }

  // A word that both tuners already sing is never refused.
  claim if old (@rounds > 0 and not @kept.has(word) and @verses.all(v => v.has_word(word))) {
    succeeds
  }

  if @kept.has(word) { fail Refusal.already_kept(word) }
  if not @verses.any(verse => verse.couplets.any(couplet => couplet.could_use(word))) {
    fail Refusal.unknown_word(word)
  }

  var mood = @mood
  fitz = work.for_keep(:fitz, @verse(:fitz), word, @is_hammered(), edit mood)
    else fail Refusal.cannot_keep(word)
  ivy = work.for_keep(:ivy, @verse(:ivy), word, @is_hammered(), edit mood)
    else fail Refusal.cannot_keep(word)
  @mood = mood
  if not @is_hammered() {
    @verses = [fitz.verse, ivy.verse]
    @kept.push(word)
    return []
  }

  @accept([fitz, ivy], @kept + [word], asked: Tuner.all)
  work.turn_about([fitz, ivy], edit @mood.rng)
}

// Demands another whack at a spot, from whichever of these tuners has it.
pub fn Contest.whack(edit self, tuners: [Tuner], pointer: Pointer) -> List<Stroke> {
  claim @kept == old @kept
  claim if fails { identical(self, old self) }

  // Each of these tuners who has the spot changes it, and any other verse is left alone.
  claim if succeeds {
    every tuner: Tuner {
      rules.obeys_whack(@verse(tuner), (old self).verse(tuner), tuners.has(tuner), pointer)
    }
  }

  // A whack is never accepted with nothing done, and the reason for a refusal fits the verses.
  spec has_spot = any tuner in tuners { (old self).verse(tuner).spot_at(pointer) is not none }
  claim if succeeds { old @rounds > 0 and has_spot }
  claim (fails Refusal.not_hammered_yet) == (old @rounds <= 0)
  claim (fails Refusal.no_such_spot) == (old @rounds > 0 and not has_spot)
  claim if fails Refusal.cannot_whack(tuner) {
    tuners.has(tuner) and @verse(tuner).spot_at(pointer) is not none
  }

  claim if fails Refusal.cannot_whack_link(tuner, link) {
    tuners.has(tuner) and @verse(tuner).spot_at(pointer) is not none and pointer == :words([link])
  }

  if not @is_hammered() { fail Refusal.not_hammered_yet }
  asked = tuners.filter(tuner => @verse(tuner).spot_at(pointer) is not none)
  if asked.is_empty() { fail Refusal.no_such_spot }

  var works = [@idle(:fitz), @idle(:ivy)], mood = @mood
  for at, tuner in tuners {
    invariant every other: Tuner {
      rules.obeys_whack(works[Int(other)].verse, @verse(other), tuners[..at].has(other), pointer)
    }

    (part, spot) = @verse(tuner).spot_at(pointer) else continue
    works[Int(tuner)] = work.for_whack(tuner, @verse(tuner), part, spot, pointer, edit mood) else {
      line = @verse(tuner).couplets[part].lines[spot.line]
      if pointer is :words([word]) and line.is_link(spot.slot, word) {
        fail Refusal.cannot_whack_link(tuner, word)
      }

      fail Refusal.cannot_whack(tuner)
    }
  }

  @mood = mood
  @accept(works, @kept, asked)
  work.turn_about(works, edit @mood.rng)
}

// Swaps a tuner's verse for the earlier one. It uses up no random numbers.
pub fn Contest.undo(edit self, tuner: Tuner) {
  spec side = Int(tuner)
  spec earlier = (old @earlier)[side]
  claim if fails { identical(self, old self) }
  claim if succeeds {
    earlier is some(was)
      and rules.has_same_lines(@verses[side], was)
      and identical(@earlier[side], some((old @verses)[side]))
  }

  // It touches nothing of the rival's, and nothing that the two of them share.
  claim identical(@verses[1 - side], (old @verses)[1 - side])
    and identical(@earlier[1 - side], (old @earlier)[1 - side])
  claim @rounds == old @rounds and @kept == old @kept and identical(@mood, old @mood)

  // The reason for a refusal fits the verses.
  spec loses_word = earlier is some(was)
    and any word in old @kept { not rules.sings_word(was, word) }
  claim (fails Refusal.not_hammered_yet) == (old @rounds <= 0)
  claim (fails Refusal.no_earlier_verse(_)) == (old @rounds > 0 and earlier is none)
  claim (fails Refusal.would_lose(_, _)) == loses_word

  // The verse that was just given up is never refused for a repeat.
  claim if succeeds { @is_repeat_excused[side] }
  claim if (old @is_repeat_excused)[side] and earlier is not none and not loses_word { succeeds }

  if not @is_hammered() { fail Refusal.not_hammered_yet }
  var verse = @earlier[Int(tuner)] else fail Refusal.no_earlier_verse(tuner)
  if @kept.first_where(word => not verse.has_word(word)) is some(word) {
    fail Refusal.would_lose(tuner, word)
  }

  for at, word in @kept {
    invariant earlier is some(was) and rules.has_same_lines(verse, was)
    invariant rules.is_finished(verse)
    invariant every taken in @kept[..at] { rules.is_keeping(verse, taken) }

    verse.take_over(word, @verse(tuner))
  }

  if not @is_repeat_excused[Int(tuner)]
      and draft.repeats_needlessly(verse, @verse(tuner), @mood.peek_tastes(tuner, verse)) {
    fail Refusal.would_repeat(tuner)
  }

  @earlier[Int(tuner)] = replace(edit @verses[Int(tuner)], verse)
  @is_repeat_excused[Int(tuner)] = true
}

// Scores the drum, and rolls in the next, on which the loser will answer one of the winning boasts.
pub fn Contest.name_winner(edit self, winner: Tuner) {
  // Only finished verses are ever judged.
  claim succeeds == (old @rounds > 0)
  claim if fails { identical(self, old self) }

  // The boast to be answered comes from the verse that won.
  claim if succeeds {
    @last_win is some(win)
      and win.winner == winner
      and rules.sings_boast((old self).verse(winner).couplets[0], win.boast, win.tune)
  }

  // If that verse's first couplet names a tune, so does the boast.
  claim if succeeds and (old self).verse(winner).couplets[0].lines.any(it => rules.names_tune(it)) {
    @last_win is some(win) and win.tune is not none
  }

  // The drum goes to the winner alone, and the next begins afresh.
  claim if succeeds {
    @rounds == 0 and @kept.is_empty() and every tuner: Tuner {
      @wins[Int(tuner)] == (old @wins)[Int(tuner)] + (if tuner == winner { 1 } else { 0 })
    }
  }

  if not @is_hammered() { fail Refusal.not_hammered_yet }
  drawn = @mood.rng.below(2)
  winning_line = quotation.line_to_quote(@verse(winner).couplets[0], drawn, @taught)
  boast = winning_line.boast() else panic("a finished line has a boast")
  tune = winning_line.tune()
  @last_win = proof_only(Win { winner, boast, tune })
  @wins[Int(winner)] += 1
  @rounds = 0
  @kept = []
  @earlier = [none, none]
  @mood.heard.begin_drum()
  @label = label.generate(edit @mood.rng)
  @verses = bare_verses(@label)
  @verses[Int(winner.rival())].couplets.push(verse.answer_to(boast, tune))
}
