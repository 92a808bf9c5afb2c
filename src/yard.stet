// The evening in the panyard. It takes each line that the judge types, and returns what to print,
// as passages that are set apart by blank lines.
import ./command { Command }
import ./contest { Contest }
import ./show
import ./stroke { Stroke }

pub type Yard { contest: Contest, pub readonly is_closed: Bool = false }

pub fn Yard.new(seed: Int) -> Yard { Yard { contest: Contest(seed) } }

pub fn Yard.open(self) -> List<Text> { [show.welcome, show.drum(@contest), show.prompt(@contest)] }

pub fn Yard.close(edit self) -> List<Text> {
  @is_closed = true
  [show.farewell(@contest)]
}

pub fn Yard.hear(edit self, line: Str) -> List<Text> {
  order = command.parse(line) else return [show.not_understood, show.prompt(@contest)]
  var passages = @obey(order) catch refusal { [show.refusal(@contest, refusal)] }
  if not @is_closed { passages.push(show.prompt(@contest)) }
  passages
}

fn Yard.obey(edit self, order: Command) -> List<Text> {
  match order {
    :round => {
      strokes = @contest.play_round()
      ["--- Round {@contest.rounds} ---"] + @race(strokes)
    }
    :keep(word) => {
      strokes = @contest.keep(word)
      [show.keeping(word)] + if strokes.is_empty() { [] } else { @race(strokes) }
    }
    :whack(tuners, pointer) => @race(@contest.whack(tuners, pointer))
    :winner(winner) => {
      @contest.name_winner(winner)
      [show.verdict(@contest, winner), show.drum(@contest)]
    }
    :show => [show.standing(@contest)]
    :help => [show.help]
    :quit => @close()
  }
}

fn Yard.race(self, strokes: [Stroke]) -> List<Text> {
  var passages = List<Text>()
  for at, stroke in strokes {
    if stroke.begins_answer() { passages.push(show.answering(stroke.tuner)) }
    passages.push(show.blow(stroke))
    is_last = not strokes[at + 1..].any(later => later.tuner == stroke.tuner)
    if is_last and at + 1 < strokes.size { passages.push(show.first_to_finish(stroke.tuner)) }
  }

  passages.push(show.standing(@contest))
  passages
}
