// Turns the couplet that a tuner is aiming for into blows, in the order that a tuner would strike.
import ./demand { Demand }
import ./grammar { Slot }
import ./rhyme
import ./search
import ./taste { Taste }
import ./verse { Blow, Couplet, Line, LineIndex, Spot }

// The small print is the first thing to go.
pub const opening_spot = Spot { line: 0, slot: :aside }

// Returns the couplet after these blows, or none if one of them isn't allowed.
pub fn after(couplet: Couplet, blows: [Blow]) -> Couplet? {
  var struck = couplet
  for blow in blows {
    if not struck.strike(blow) { return none }
  }

  struck
}

// Returns blows that leave the couplet finished, or none if no verse can meet the demands.
// A tuner who is reworking a couplet begins at `first`.
pub fn finish(
  couplet: Couplet,
  taste: Taste,
  demands: [Demand] = [],
  first: Spot = opening_spot,
) -> List<Blow>? {
  claim if result is some(blows) { after(couplet, blows) is some(end) and end.is_finished() }

  target = try search.best_lines(
    couplet,
    taste,
    demands,
    lines => route(couplet, lines, first) is not none,
  )
  blows = with_false_start(couplet, target, taste, demands)
    else route(couplet, target, first)
    else panic("the target was within reach")
  if not (after(couplet, blows) is some(end) and end.is_finished()) {
    panic("the search proposed a verse that isn't finished")
  }

  blows
}

// The blows from a couplet to its target. A blow that would lose a kept word waits until another
// has worked the word in elsewhere. Where such blows wait for each other, one takes a detour.
// Returns none if there's no room for one.
fn route(couplet: Couplet, target: [Line; 2], first: Spot) -> List<Blow>? {
  var struck = couplet, blows = List<Blow>()
  loop {
    waiting = differences(struck, target, first)
    if waiting.is_empty() { return blows }

    next: List<Blow> = if waiting.first_where(blow => struck.allows(blow)) is some(ready) {
      [ready]
    } else {
      // A detour for a blow that only clears a slot could move the same words back and forth.
      fillings = waiting.filter(blow => not is_clearing(blow, target))
      try fillings.filter_map(blow => detour(struck, blow)).min_by(way => way.size)
    }

    for blow in next { land(edit struck, blow) }
    blows += next
  }
}

fn land(edit couplet: Couplet, blow: Blow) {
  if not couplet.strike(blow) { panic("a route has only blows that are allowed") }
}

// Works the kept words that a blow would lose into empty slots, and then strikes it. Returns none
// if there's no room for them.
fn detour(couplet: Couplet, blow: Blow) -> List<Blow>? {
  var struck = couplet, blows = List<Blow>()
  while not struck.allows(blow) {
    shelter = try best_shelter(struck, words_lost(struck, blow))
    land(edit struck, shelter)
    blows.push(shelter)
  }

  blows + [blow]
}

fn words_lost(couplet: Couplet, blow: Blow) -> List<Text> {
  var lines = couplet.lines
  lines[blow.spot.line].picks[Int(blow.spot.slot)] = blow.pick
  couplet.kept.filter(word => couplet.has_word(word) and not lines.any(line => line.has_word(word)))
}

// The blow at an empty slot that brings in the most of these words, if any brings in one.
fn best_shelter(couplet: Couplet, words: [Text]) -> Blow? {
  var best: Blow? = none, most = 0
  for index, line in couplet.lines {
    for slot in Slot.all {
      if not line.choice(slot).phrase.is_empty() { continue }
      for pick, choice in line.form.choices_in(slot) {
        count = words.count(word => choice.phrase.words.has(word))
        if count > most {
          best = Blow { spot: Spot { line: index, slot }, pick }
          most = count
        }
      }
    }
  }

  best
}

fn is_clearing(blow: Blow, target: [Line; 2]) -> Bool {
  target[blow.spot.line].choice(blow.spot.slot).phrase.is_empty()
}

// A tuner settles one line and then brings the other into rhyme, and clears each of what has to go
// before working anything into it.
fn differences(couplet: Couplet, target: [Line; 2], first: Spot) -> List<Blow> {
  var blows = List<Blow>()
  for index, line in couplet.lines {
    for slot in Slot.all {
      pick = target[index].pick(slot)
      if pick != line.pick(slot) { blows.push(Blow { spot: Spot { line: index, slot }, pick }) }
    }
  }

  blows.sorted_by(blow => {
    (blow.spot != first, blow.spot.line != first.line, not is_clearing(blow, target))
  })
}

// A tuner with a raw label grabs the first rhyme that's to hand, and knocks it out again on seeing
// something better for the other line.
fn with_false_start(
  couplet: Couplet,
  target: [Line; 2],
  taste: Taste,
  demands: [Demand],
) -> List<Blow>? {
  if couplet.rhymes() { return none }
  for line in 0..2 {
    neighbor = 1 - line
    if target[neighbor].last_word() == couplet.lines[neighbor].last_word() { continue }
    blow = quick_rhyme(couplet, line, target, taste, demands) else continue
    started = after(couplet, [blow]) else continue
    return [blow] + (route(started, target, Spot { line: neighbor, slot: :aside }) else continue)
  }

  none
}

// The best tail for a line that rhymes with its neighbor as it stands, and isn't in the target.
fn quick_rhyme(
  couplet: Couplet,
  line: LineIndex,
  target: [Line; 2],
  taste: Taste,
  demands: [Demand],
) -> Blow? {
  spot = Spot { line, slot: :tail }
  neighbor_end = try couplet.lines[1 - line].last_word()
  var best: Blow? = none, best_merit = Int.min_value()
  for pick in demand.allowed_picks(demands, couplet, spot) {
    choice = couplet.lines[line].form.choices_in(:tail)[pick]
    end = choice.phrase.words.last() else continue
    merit = taste.merit(spot, pick)
    is_saved_for_later = target.any(aim => aim.boast() == choice.boast)
    if merit > best_merit and rhyme.rhymes(end, neighbor_end) and not is_saved_for_later {
      best = Blow { spot, pick }
      best_merit = merit
    }
  }

  best
}
