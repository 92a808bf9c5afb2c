// The evening in the panyard. It takes each line that the judge types, and returns what to print,
// as passages that are set apart by blank lines.
import random
import ./banter { Banter, Occasion }
import ./boast { Tuner }
import ./command { Command }
import ./contest { Contest }
import ./show
import ./stroke { Stroke }

pub type Yard {
  pub readonly contest: Contest,
  banter: Banter,
  rng: random.Rng,  // decides who speaks up, and has no effect on the verses
  pub readonly is_closed: Bool = false,
}

pub fn Yard.new(seed: Int) -> Yard {
  var rng = random.stream(seed, 1)
  Yard { contest: Contest(seed), banter: Banter(edit rng), rng }
}

pub fn Yard.open(edit self) -> List<Text> { [show.welcome] + @roll_in() }

// What to ask the judge next, for as long as the yard is open.
pub fn Yard.prompt(self) -> Text { show.prompt(@contest) }

pub fn Yard.close(edit self) -> List<Text> {
  @is_closed = true
  [show.farewell(@contest)]
}

pub fn Yard.hear(edit self, line: Str) -> List<Text> {
  order = command.parse(line) else return [show.not_understood]
  @obey(order) catch refusal { [show.refusal(@contest, refusal)] }
}

fn Yard.obey(edit self, order: Command) -> List<Text> {
  match order {
    :round => {
      strokes = @contest.play_round()
      idlers = Tuner.all.filter(tuner => not has_struck(strokes, tuner))
      ["--- Round {@contest.rounds} ---"] + @remarks(idlers, :stands_pat) + @race(strokes)
    }
    :keep(word) => @chalk(word, @contest.keep(word))
    :teach(none) => [show.badly_marked]
    :teach(some(tune)) => {
      lesson = @contest.teach(tune)
      keeping = @chalk(tune.word(), lesson.strokes)
      if lesson.is_learned { [show.trying_over(tune)] + keeping } else { keeping }
    }
    :whack(tuners, pointer) => {
      before = copy @contest.verses
      strokes = @contest.whack(tuners, pointer)
      excuses = tuners
        .filter(tuner => @contest.verse(tuner).still_has(pointer, before[Int(tuner)]))
        .map(tuner => show.cannot_spare(tuner, pointer.words_meant()))
      @remarks(tuners.filter(tuner => has_struck(strokes, tuner)), :whacked)
        + @race(strokes, excuses)
    }
    :undo(tuner) => {
      @contest.undo(tuner)
      [show.going_back(tuner), show.label_and_verses(@contest)]
    }
    :winner(winner) => {
      @contest.name_winner(winner)
      last_words = "{@banter.remark(winner, :wins)}\n{@banter.remark(winner.rival(), :loses)}"
      [show.verdict(@contest, winner), last_words] + @roll_in()
    }
    :show => [show.label_and_verses(@contest)]
    :help => [show.help]
    :quit => @close()
  }
}

// A newly kept word, and any blows that worked it in.
fn Yard.chalk(edit self, word: Str, strokes: [Stroke]) -> List<Text> {
  opening: List<Text> = [show.keeping(word), @remark_from_either(:keep)]
  if strokes.is_empty() { opening } else { opening + @race(strokes) }
}

fn Yard.roll_in(edit self) -> List<Text> { [show.drum(@contest), @remark_from_either(:new_drum)] }

// The blows, and then any excuses for the verses that they made, and then the verses.
fn Yard.race(edit self, strokes: [Stroke], excuses: [Text] = []) -> List<Text> {
  var passages = List<Text>()
  for at, stroke in strokes {
    if stroke.begins_answer() { passages.push(show.answering(stroke.tuner)) }
    passages.push(show.blow(stroke))
    if @reaction(strokes, at) is some((speaker, occasion)) {
      passages.push(show.margin(speaker) + @banter.remark(speaker, occasion))
    }
  }

  passages + excuses + [show.label_and_verses(@contest)]
}

// Who speaks up after a blow, if anyone does.
fn Yard.reaction(edit self, strokes: [Stroke], at: Size) -> (Tuner, Occasion)? {
  stroke = strokes[at]
  later = strokes[at + 1..]
  is_worth_crowing = at >= 4 and not later.is_empty()  // A tap or two each isn't a race.
  if is_worth_crowing and not has_struck(later, stroke.tuner) {
    (stroke.tuner, :finishes_first)
  } else if stroke.borrows_boast() {
    (stroke.tuner.rival(), :rival_borrows)
  } else if stroke.effect() == :knocks_out_rhyme and @rng.chance(0.4) {
    (stroke.tuner.rival(), :rival_slips)
  } else {
    none
  }
}

fn has_struck(strokes: [Stroke], tuner: Tuner) -> Bool {
  strokes.any(stroke => stroke.tuner == tuner)
}

fn Yard.remarks(edit self, tuners: [Tuner], occasion: Occasion) -> List<Text> {
  tuners.map(tuner => @banter.remark(tuner, occasion))
}

fn Yard.remark_from_either(edit self, occasion: Occasion) -> Text {
  speaker = Tuner.all[@rng.below(2)]
  @banter.remark(speaker, occasion)
}
