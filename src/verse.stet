// The verse on a drum, the blows that change it, and what it takes to call it finished.
import ./boast { boasts }
import ./grammar { Choice, Form, Slot }
import ./label { Label }
import ./meter
import ./phrase { Phrase }
import ./rhyme
import ./rules
import ./tune { Tune }

// A line is a pick from each slot of its grammar, so it can't hold anything else.
pub data Line { form: Frozen<Form>, picks: [Size; 5] = [0; 5] }
  where every slot in 0..5 { picks[slot] < form.choices[slot].size }

pub fn Line.pick(self, slot: Slot) -> Size { @picks[Int(slot)] }

pub fn Line.choice(self, slot: Slot) -> read Choice { @form.choices[Int(slot)][@pick(slot)] }

pub fn Line.text(self) -> Text { phrase.sentence(Slot.all.map(slot => @choice(slot).phrase)) }

pub fn Line.words(self) -> List<Text> {
  claim result == rules.words_in(self)

  Slot.all.flat_map(slot => @choice(slot).phrase.words)
}

pub fn Line.last_word(self) -> Text? {
  claim result == rules.words_in(self).last()

  slot = try Slot.all.last_where(slot => not @choice(slot).phrase.is_empty())
  @choice(slot).phrase.words.last()
}

pub fn Line.has_word(self, word: Text) -> Bool {
  claim result == rules.words_in(self).has(word)

  Slot.all.any(slot => @choice(slot).phrase.words.has(word))
}

pub fn Line.scans(self) -> Bool {
  claim result == meter.is_tetrameter(rules.stresses_in(self))

  meter.scans(Slot.all.flat_map(slot => @choice(slot).phrase.stresses))
}

// Returns the position in `boasts` of the line's boast. A line that scans has room for only one.
pub fn Line.boast(self) -> Size? { @choice(:front).boast else @choice(:tail).boast }

pub fn Line.boast_slot(self) -> Slot {
  if @choice(:front).boast is none { :tail } else { :front }
}

// Returns the tune that the line's boast names.
pub fn Line.tune(self) -> Tune? { @choice(@boast_slot()).tune }

// The words of the line's boast, without its link.
pub fn Line.boast_words(self) -> List<Text> {
  Phrase(boasts[@boast() else return []].about(@tune())).words
}

// Whether this word, where it first stands in the slot, joins the line's boast to the rest of it.
pub fn Line.is_link(self, slot: Slot, word: Text) -> Bool {
  (words, boasted) = (@choice(slot).phrase.words, @boast_words())
  match slot {
    :front => words == boasted + [word] and not boasted.has(word)
    :tail => words == [word] + boasted
    :head | :body | :aside => false
  }
}

fn Line.with_tune(self, tune: Tune) -> Line {
  claim rules.stands_as(result, self)

  Line { form: Frozen.of(@form.with_tune(tune)), picks: @picks }
}

// Returns the slot that holds these words, or the longest of them if they run across slots.
pub fn Line.slot_of(self, wanted: [Text]) -> Slot? {
  claim (result is not none) == rules.has_run(self, wanted)
  claim if result is some(slot) {
    any word in wanted { rules.standing(self, Int(slot)).phrase.words.has(word) }
  }

  words = @words()
  slots = Slot.all.flat_map(slot => @choice(slot).phrase.words.map(_ => slot))
  longest = try wanted.find_max_by(word => word.size)
  for start in 0..words.size {
    if words[start..].starts_with(wanted) { return slots[start + longest] }
  }

  none
}

// More than half of the warning's words have to survive. A boast that happens to use one of them
// doesn't count.
pub fn Line.is_recognizable(self) -> Bool {
  claim result == (@form.warning.is_empty() or rules.shows_warning(self, @form.warning))

  // Nobody is asked to recognize a warning that has lost as many words as it has left.
  claim if result and not @form.warning.is_empty() {
    2 * @form.warning.count(word => not rules.words_in(self).has(word)) < @form.warning.size
  }

  survivors = @form.warning.count(word => {
    @choice(:head).phrase.words.has(word) or @choice(:body).phrase.words.has(word)
  })

  @form.warning.is_empty() or survivors > @form.warning.size - survivors
}

pub type LineIndex = Int where 0 <= it <= 1
pub data Spot { line: LineIndex, slot: Slot }
pub data Blow { spot: Spot, pick: Size }

pub type Couplet {
  pub readonly lines: [Line; 2],
  pub readonly kept: List<Text> = [],  // words that the judge wants in it
}
  // Once a kept word is in the couplet, it stays there.
  claim every method {
    every word in old @kept {
      @kept.has(word) and (@has_word(word) or not (old self).has_word(word))
    }
  }

  // Its grammar never changes.
  claim every method { rules.has_same_forms(self, old self) }

pub fn Couplet.new(take first: Form, take second: Form) -> Couplet {
  Couplet { lines: [Line { form: Frozen.of(first) }, Line { form: Frozen.of(second) }] }
}

// The label as it's printed, before any blow.
pub fn from_label(label: Label) -> Couplet {
  claim rules.is_made_from(result, label)

  Couplet(grammar.form_of(label.warnings[0]), grammar.form_of(label.warnings[1]))
}

// Two blank lines, in which a loser will answer one of the winner's boasts.
pub fn answer_to(winning_boast: Size, tune: Tune? = none) -> Couplet {
  (quoting, retorting) = grammar.answer_forms(winning_boast, tune)
  Couplet(quoting, retorting)
}

// The couplet as it stands, for a tuner who may now boast about this tune.
pub fn Couplet.with_tune(self, tune: Tune) -> Couplet {
  claim result.kept == @kept and every at in 0..2 { rules.stands_as(result.lines[at], @lines[at]) }
  claim rules.is_fit_to_judge(result) == rules.is_fit_to_judge(self)
  claim every word: Text {
    rules.holds_word(result, word) == rules.holds_word(self, word)
  }

  Couplet { lines: [@lines[0].with_tune(tune), @lines[1].with_tune(tune)], kept: @kept }
}

pub fn Couplet.choice(self, spot: Spot) -> read Choice { @lines[spot.line].choice(spot.slot) }

pub fn Couplet.has_word(self, word: Text) -> Bool { has_word(@lines, word) }

fn has_word(lines: [Line; 2], word: Text) -> Bool {
  lines[0].has_word(word) or lines[1].has_word(word)
}

// Whether the word is anywhere in the couplet's grammar.
pub fn Couplet.could_use(self, word: Text) -> Bool {
  claim if @has_word(word) { result }

  @lines.any(
    line => line.form.choices.any(slot => slot.any(choice => choice.phrase.words.has(word)))
  )
}

pub fn Couplet.could_name_tune(self) -> Bool {
  @lines.any(line => line.form.choices.any(slot => slot.any(choice => choice.tune is not none)))
}

pub fn Couplet.keep(edit self, word: Text) {
  claim @kept.has(word)

  @kept.push_unique(word)
}

pub fn Couplet.rhymes(self) -> Bool {
  claim result == rules.ends_rhyme(self)

  @lines[0].last_word() is some(first)
    and @lines[1].last_word() is some(second)
    and rhyme.rhymes(first, second)
}

pub fn Couplet.is_finished(self) -> Bool {
  claim result == rules.is_fit_to_judge(self)

  @rhymes()
    and @lines.all(line => line.scans() and line.is_recognizable() and line.boast() is not none)
    and @kept.all(word => @has_word(word))
}

// A blow has to come from the grammar, has to change the words, and mustn't lose a kept one.
pub fn Couplet.allows(self, blow: Blow) -> Bool {
  choice = @lines[blow.spot.line].form.choices_in(blow.spot.slot).get(blow.pick) else return false
  if choice.phrase.words == @choice(blow.spot).phrase.words { return false }

  var struck = @lines
  struck[blow.spot.line].picks[Int(blow.spot.slot)] = blow.pick
  @kept.all(word => has_word(struck, word) or not @has_word(word))
}

// This is the only way to change a couplet. It returns false if the blow isn't allowed.
pub fn Couplet.strike(edit self, blow: Blow) -> Bool {
  claim result == (old self).allows(blow)
  claim if not result { identical(self, old self) }

  // The words change at the spot that was struck, and nowhere else.
  claim if result {
    @choice(blow.spot).phrase.words != (old self).choice(blow.spot).phrase.words
  }

  claim every spot: Spot {
    if spot != blow.spot { @choice(spot) == (old self).choice(spot) }
  }

  // What stands there now is one of the choices that the grammar had for that spot.
  claim (old @lines)[blow.spot.line].form.choices_in(blow.spot.slot).has(@choice(blow.spot))

  if not @allows(blow) { return false }

  // allow(slow-guard): the loop is over just five slots.
  @lines[blow.spot.line].picks[Int(blow.spot.slot)] = blow.pick
  true
}

// One tuner's work on a drum: the label's couplet, and then the answer, if the last drum was lost.
pub data Verse { couplets: List<Couplet> } where not couplets.is_empty()

pub fn Verse.lines(self) -> List<Line> {
  claim result.size == 2 * @couplets.size
  claim every at, line in result { identical(line, @couplets[at / 2].lines[at % 2]) }

  @couplets.flat_map(couplet => couplet.lines.list())
}

pub fn Verse.with_tune(self, tune: Tune) -> Verse {
  claim result.couplets.size == @couplets.size and every part, was in @couplets {
    result.couplets[part].kept == was.kept and every at in 0..2 {
      rules.stands_as(result.couplets[part].lines[at], was.lines[at])
    }
  }

  claim rules.reads_as(result, self)
  claim if rules.is_finished(self) { rules.is_finished(result) }
  claim every kept: List<Text> {
    if rules.is_ready(self, kept) { rules.is_ready(result, kept) }
  }

  Verse { couplets: @couplets.map(couplet => couplet.with_tune(tune)) }
}

pub fn Verse.is_finished(self) -> Bool { @couplets.all(couplet => couplet.is_finished()) }

pub fn Verse.has_word(self, word: Text) -> Bool { @couplets.any(couplet => couplet.has_word(word)) }

// Whether the two read alike, whatever their grammars and kept words.
pub fn Verse.has_same_words(self, other: Verse) -> Bool {
  require @couplets.size == other.couplets.size

  claim result == rules.reads_as(self, other)

  every part in 0..@couplets.size {
    every at in 0..2 {
      @couplets[part].lines[at].words() == other.couplets[part].lines[at].words()
    }
  }
}

// Keeps a word that this verse sings, as it comes back in place of a later one. If it can, the word
// stays in the couplet that took it.
pub fn Verse.take_over(edit self, word: Text, later: Verse) {
  proved require @has_word(word), @couplets.size == later.couplets.size

  claim rules.is_keeping(self, word) and rules.has_same_lines(self, old self)
  claim rules.is_reworking(self, old self)
  claim if rules.is_finished(old self) { rules.is_finished(self) }

  if @couplets.any(couplet => couplet.kept.has(word)) { return }

  part = if later.couplets.find_where(couplet => couplet.kept.has(word)) is some(taker)
      and @couplets[taker].has_word(word) {
    taker
  } else {
    @couplets.find_where(couplet => couplet.has_word(word)) else panic("the verse has the word")
  }

  @couplets[part].keep(word)
}

// How the judge points at a weak spot. A line's number, from 1, stands for its boast.
pub type Pointer = words(List<Text>) | line(Int)

// There are none for a line's number.
pub fn Pointer.words_meant(self) -> List<Text> {
  if self is :words(words) { words } else { [] }
}

// Returns the first spot that the judge could mean, and the position of its couplet.
pub fn Verse.spot_at(self, pointer: Pointer) -> (Size, Spot)? {
  claim match result {
    some((part, spot)) => part < @couplets.size
      and rules.is_meant(self, 2 * part + spot.line, pointer)
      and rules.is_pointed_at(@couplets[part].lines[spot.line], Int(spot.slot), pointer)
      and every earlier in 0..2 * part + spot.line { not rules.is_meant(self, earlier, pointer) }
    none => every index in 0..2 * @couplets.size { not rules.is_meant(self, index, pointer) }
  }

  for index, line in @lines() {
    slot = match pointer {
      :words(words) => line.slot_of(words)
      :line(number) => if number == index + 1 { some(line.boast_slot()) } else { none }
    }

    if slot is some(found) { return (index / 2, Spot { line: index % 2, slot: found }) }
  }

  none
}

// Whether the words that the judge pointed at in an earlier verse are still in that line. A line's
// number points at no words.
pub fn Verse.still_has(self, pointer: Pointer, was: Verse) -> Bool {
  require @couplets.size == was.couplets.size

  claim result
    == (pointer is :words(words)
      and was.spot_at(pointer) is some((part, spot))
      and rules.has_run(@couplets[part].lines[spot.line], words))

  :words(words) = pointer else return false
  (part, spot) = was.spot_at(pointer) else return false
  @couplets[part].lines[spot.line].slot_of(words) is not none
}
