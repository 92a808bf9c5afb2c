// Finds the finished couplet that meets some demands and best suits a taste. It weighs every line
// that the grammar has, so if it finds none, there's none to find.
import ./demand { Demand }
import ./grammar { Slot }
import ./meter { Progress }
import ./rhyme { Ending }
import ./taste { Taste }
import ./verse { Couplet, Line, LineIndex, Spot }

// A line that scans, boasts, keeps its warning and ends on a word that has a rhyme.
data Candidate {
  line: Line,
  boast: Size,
  ending: Ending,
  merit: Int,
  lacks: List<Text>,  // the kept words that it leaves to the other line
}

// A line whose first few slots are settled.
data Opening { line: Line, progress: Progress, merit: Int }

// Returns the candidates for a line, with the best first.
fn candidates(
  couplet: Couplet,
  index: LineIndex,
  taste: Taste,
  demands: [Demand],
) -> List<Candidate> {
  var openings: List<Opening> = [
    Opening { line: Line { form: couplet.lines[index].form }, progress: Progress(), merit: 0 },
  ]

  for slot in Slot.all {
    spot = Spot { line: index, slot }
    picks = demand.allowed_picks(demands, couplet, spot)

    // A line that has its four beats has no room for a boast, and most picks are boasts.
    choices = couplet.lines[index].form.choices_in(slot)
    boastless = picks.filter(pick => choices[pick].boast is none)
    openings = openings.flat_map(opening => {
      continuations(
        opening,
        spot,
        if opening.progress.is_whole_line() { boastless } else { picks },
        taste,
      )
    })
  }

  openings
    .filter_map(opening => as_candidate(opening, couplet.kept))
    .filter(candidate => demand.allow_line(demands, index, candidate.line))
    .sorted_by(candidate => -candidate.merit)
}

fn continuations(opening: Opening, spot: Spot, picks: [Size], taste: Taste) -> List<Opening> {
  var found = List<Opening>()
  choices = opening.line.form.choices_in(spot.slot)
  for pick in picks {
    progress = opening.progress.after(choices[pick].phrase.stresses) else continue
    var line = opening.line
    line.picks[Int(spot.slot)] = pick
    found.push(Opening { line, progress, merit: opening.merit + taste.merit(spot, pick) })
  }

  found
}

fn as_candidate(opening: Opening, kept: [Text]) -> Candidate? {
  line = opening.line
  if not opening.progress.is_whole_line() or not line.is_recognizable() { return none }
  Candidate {
    line,
    boast: try line.boast(),
    ending: try rhyme.ending_of(try line.last_word()),
    merit: opening.merit,
    lacks: kept.filter(word => not line.has_word(word)),
  }
}

const echoed_word_penalty = 30

// Two boasts about the same hammer or the same tune sound as if the tuner had run dry.
fn echo_penalty(first: Candidate, second: Candidate) -> Int {
  others = second.line.boast_words()
  echoed_word_penalty * first.line.boast_words().count(word => word.size >= 4 and others.has(word))
}

pub fn best_lines(
  couplet: Couplet,
  taste: Taste,
  demands: [Demand],
  can_reach: fn([Line; 2]) -> Bool,
) -> [Line; 2]? {
  seconds_by_sound = candidates(couplet, 1, taste, demands).group_by(second => second.ending.sound)
  var best: [Line; 2]? = none, best_merit = Int.min_value()
  for first in candidates(couplet, 0, taste, demands) {
    for second in seconds_by_sound.get(first.ending.sound) else continue {
      if first.merit + second.merit <= best_merit { break }  // The rest are no better.
      if not first.ending.rhymes_with(second.ending) or first.boast == second.boast { continue }
      if first.lacks.any(word => second.lacks.has(word)) { continue }

      merit = first.merit + second.merit - echo_penalty(first, second)
      if merit > best_merit and can_reach([first.line, second.line]) {
        best = [first.line, second.line]
        best_merit = merit
      }
    }
  }

  best
}
