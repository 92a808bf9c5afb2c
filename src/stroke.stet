// A blow that has landed, as the judge sees it.
import ./boast { Tuner, boasts }
import ./grammar { Slot }
import ./verse { Couplet, Spot }

pub data Stroke {
  tuner: Tuner,
  part: Size,  // the couplet's position in the verse
  spot: Spot,
  before: Couplet,
  after: Couplet,
}

pub type Move = stretch | sink | swap
pub type Effect = finds_rhyme | knocks_out_rhyme | leaves_rhyme_alone

// One run of words has given way to another, and `at` words come before it in the line.
pub data Change { at: Size, removed: List<Text>, added: List<Text> }

pub fn Change.move(self) -> Move {
  if @removed.is_empty() { :stretch } else if @added.is_empty() { :sink } else { :swap }
}

pub fn Stroke.change(self) -> Change {
  was = @before.choice(@spot)
  now = @after.choice(@spot)
  var at =
    Slot.all[..Int(@spot.slot)].sum(slot => @after.lines[@spot.line].choice(slot).phrase.words.size)
  var removed = was.phrase.words[..], added = now.phrase.words[..]

  // Two boasts that happen to begin or end alike are still swapped whole.
  if was.boast == now.boast {
    shared = removed.common_prefix(added).size
    at += shared
    removed = removed[shared..]
    added = added[shared..]
    ending = removed.common_suffix(added).size
    removed = removed[..removed.size - ending]
    added = added[..added.size - ending]
  }

  Change { at, removed: removed.list(), added: added.list() }
}

pub fn Stroke.begins_answer(self) -> Bool { @before.lines.all(line => line.words().is_empty()) }

// Whether the blow works in one of the rival's own boasts, other than to quote it in an answer.
pub fn Stroke.borrows_boast(self) -> Bool {
  boast = @after.choice(@spot).boast else return false
  is_quote = @after.lines[@spot.line].form.role is :quotation
  boasts[boast].voice == @tuner.rival() and not is_quote
}

pub fn Stroke.effect(self) -> Effect { effect_of(@before.rhymes(), @after.rhymes()) }

table effect_of(rhymed_before: Bool, rhymes_now: Bool) -> Effect {
  false | true  => :finds_rhyme
  true  | false => :knocks_out_rhyme
  _     | _     => :leaves_rhyme_alone
}
