// What the tuners say between blows, from stock/banter.txt.
import random
import ./boast { Tuner }
import ./stock

pub type Occasion =
  | new_drum
  | rival_slips
  | rival_borrows
  | finishes_first
  | keep
  | whacked
  | stands_pat
  | wins
  | loses

const banter_file: [u8] = embed "stock/banter.txt"
const remarks = Map.of(stock.rows(banter_file), row => (read_heading(row[0]), row[1..].list()))

fn read_heading(heading: Str) -> (Tuner, Occasion) {
  [tuner, occasion] = heading.words().list() else panic("a heading is a tuner and an occasion")
  (
    Tuner.from_name(tuner) else panic("no such tuner"),
    Occasion.from_name(occasion) else panic("no such occasion"),
  )
}

// Each tuner goes through all the remarks for an occasion before repeating one.
pub type Banter { queues: Map<(Tuner, Occasion), List<Text>> }

pub fn Banter.new(edit rng: random.Rng) -> Banter {
  var queues = copy remarks
  for key in remarks.keys() { rng.shuffle(edit queues[key]) }
  Banter { queues }
}

pub fn Banter.remark(edit self, tuner: Tuner, occasion: Occasion) -> Text {
  edit queue = @queues.get((tuner, occasion)) else panic("both tuners are ready for every occasion")
  queue.rotate_left(1)
  "{tuner.title}: \"{queue[0]}\""
}

test "each tuner has more than one remark for every occasion" {
  var rng = random.new(1), banter = Banter(edit rng)
  tuner = each(Tuner.all)
  occasion = each(Occasion.all)
  expect banter.remark(tuner, occasion) != banter.remark(tuner, occasion)
}
