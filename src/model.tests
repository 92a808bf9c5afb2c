// A slow model of which verses there are. It knows nothing of the search, the plan or taste.
import ./grammar { Slot }
import ./rhyme
import ./verse { Couplet, Line, LineIndex, Spot }

fn with_each_pick(lines: [Line], slot: Slot) -> List<Line> {
  lines.flat_map(line => List.filled_by(line.form.choices_in(slot).size, pick => {
    var next = line
    next.picks[Int(slot)] = pick
    next
  }))
}

// Every line of this one's grammar that has a boast, scans and shows its warning.
fn sound_lines(sample: Line) -> List<Line> {
  var middles: List<Line> = [Line { form: sample.form }], found = List<Line>()
  for slot in [Slot.head, Slot.body, Slot.aside] { middles = with_each_pick(middles, slot) }
  middles.retain(middle => middle.is_recognizable())

  for slot in [Slot.front, Slot.tail] {
    choices = sample.form.choices_in(slot)
    picks = List.filled_by(choices.size, pick => pick).filter(at => choices[at].boast is not none)

    // Boasts that have the same stresses scan in the same lines.
    for _, alike in picks.group_by(pick => choices[pick].phrase.stresses) {
      for middle in middles {
        var line = middle
        for at, pick in alike {
          line.picks[Int(slot)] = pick
          if at == 0 and not line.scans() { break }
          found.push(line)
        }
      }
    }
  }

  found
}

// All that the other line needs to know about a line.
data Outline { boast: Size, end: Text, kept: List<Text> }

fn outlines(couplet: Couplet, index: LineIndex, is_wanted: fn(Line) -> Bool) -> List<Outline> {
  found = sound_lines(couplet.lines[index]).filter(is_wanted).map(line => Outline {
    boast: line.boast() else panic("a sound line has a boast"),
    end: line.last_word() else panic("a sound line has words"),
    kept: couplet.kept.filter(word => line.has_word(word)),
  })

  Set.of(found).keys()
}

// The boasts of each finished couplet that has this one's grammar and kept words, and whose lines
// are both wanted.
pub fn boast_pairs(couplet: Couplet, is_wanted: fn(LineIndex, Line) -> Bool) -> List<[Size; 2]> {
  seconds = outlines(couplet, 1, line => is_wanted(1, line))
    .group_by(second => rhyme.ending_of(second.end)?.sound)
  var pairs = Set<[Size; 2]>()
  for first in outlines(couplet, 0, line => is_wanted(0, line)) {
    for second in seconds.get(rhyme.ending_of(first.end)?.sound) else continue {
      if first.boast != second.boast
          and rhyme.rhymes(first.end, second.end)
          and couplet.kept.all(word => first.kept.has(word) or second.kept.has(word)) {
        pairs.add([first.boast, second.boast])
      }
    }
  }

  pairs.keys()
}

pub fn has_run(line: Line, words: [Text]) -> Bool {
  " {line.words().join(" ")} ".contains(" {words.join(" ")} ")
}

// The same, for the couplets that obey a whack: the phrase at the spot changes, a boast there is
// dropped, and the spot's line is without any `shed` words.
pub fn whacked_pairs(couplet: Couplet, spot: Spot, shed: [Text]) -> List<[Size; 2]> {
  whacked = couplet.choice(spot)
  boast_pairs(couplet, (index, line) => {
    if whacked.boast is not none and line.boast() == whacked.boast { return false }
    index != spot.line
      or (line.choice(spot.slot) != whacked and (shed.is_empty() or not has_run(line, shed)))
  })
}

// The fewest boasts that stand twice in any verse that has one of these pairs for each couplet.
pub fn fewest_repeats(labels: [[Size; 2]], answers: [[Size; 2]]) -> Int? {
  labels.flat_map(label => answers.map(answer => label.count(boast => answer.has(boast)))).min()
}

// The lines that could take the place of the spot's own, to obey a whack with the other line as it
// stands. None brings in a `stale` boast, or a spare wording or retort.
pub fn fresh_lines(couplet: Couplet, spot: Spot, stale: [Size]) -> List<Line> {
  (was, other) = (couplet.lines[spot.line], couplet.lines[1 - spot.line])
  whacked = couplet.choice(spot)
  sound_lines(was).filter(line => {
    boast = line.boast() else panic("a sound line has a boast")
    (if boast == was.boast() { whacked.boast is none } else { not stale.has(boast) })
      and line.choice(spot.slot).phrase.words != whacked.phrase.words
      and (line.choice(:body).favor != :last_resort or line.choice(:body) == was.choice(:body))
      and boast != other.boast()
      and rhyme.rhymes(line.last_word() else "", other.last_word() else "")
      and couplet.kept.all(word => line.has_word(word) or other.has_word(word))
  })
}
