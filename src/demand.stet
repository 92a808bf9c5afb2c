// What an order demands of a couplet. No plan may break a demand, whatever the tuner's taste.
import ./verse { Couplet, Line, LineIndex, Spot }

// A boast is known by its position in `boasts`.
pub type Demand =
  | change(Spot)                 // the phrase that stands there goes
  | drop(Size)                   // the boast is in neither line, with any link
  | shed(LineIndex, List<Text>)  // these words don't stand together in the line, even across slots
  | confine(List<Spot>)          // nothing changes but these spots
  | stay_fresh(Set<Size>)        // none of these stale boasts comes in, and no spare does

// A whack at a boast drops it, so that it can't come back with another link or in another slot.
pub fn of_whack(couplet: Couplet, spot: Spot) -> List<Demand> {
  boast = couplet.choice(spot).boast else return [:change(spot)]
  [:change(spot), :drop(boast)]
}

// The picks that a plan for this couplet may leave at a spot.
pub fn allowed_picks(demands: [Demand], couplet: Couplet, spot: Spot) -> List<Size> {
  line = couplet.lines[spot.line]
  var picks = List<Size>()
  for pick in 0..line.form.choices_in(spot.slot).size {
    if demands.all(demand => demand.allows_pick(line, spot, pick)) { picks.push(pick) }
  }

  picks
}

fn Demand.allows_pick(self, line: Line, spot: Spot, pick: Size) -> Bool {
  choice = line.form.choices_in(spot.slot)[pick]
  stands_now = pick == line.pick(spot.slot)
  match self {
    :change(whacked) => not (stands_now and spot == whacked)
    :drop(boast) => choice.boast != boast
    :shed(_, _) => true  // Only a whole line can break it.
    :confine(spots) => stands_now or spots.has(spot)
    :stay_fresh(stale) => {
      // A line's own boast isn't brought in, so it may still move or take another link.
      is_stale = choice.boast is some(boast) and boast != line.boast() and stale.has(boast)
      stands_now or not (is_stale or choice.favor == :last_resort)
    }
  }
}

// Whether a line that's made of allowed picks meets the rest of the demands.
pub fn allow_line(demands: [Demand], index: LineIndex, line: Line) -> Bool {
  not demands.any(it => it is :shed(at, words) and at == index and line.slot_of(words) is not none)
}
