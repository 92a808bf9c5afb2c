// Hammer the Warning Label: two steelpan tuners beat a drum's label into verse, and you judge.
import random
import ./boast { Tuner }
import ./label
import ./plan
import ./show
import ./stroke { Stroke }
import ./taste { Heard, Taste }
import ./verse

fn main() {
  var rng = random.new(Random.below(1_000_000))
  drum = label.generate(edit rng)
  Console.print(drum.text())
  for tuner in Tuner.all {
    var couplet = verse.from_label(drum)
    blows = plan.finish(couplet, Taste(tuner, couplet, Heard(), edit rng)) else panic("no verse")
    for blow in blows {
      before = couplet
      if not couplet.strike(blow) { panic("a blow isn't allowed") }
      Console.print(show.blow(Stroke { tuner, spot: blow.spot, before, after: couplet }))
    }
  }
}
