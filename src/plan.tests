import random
import ./boast { Tuner, boasts }
import ./heard { Heard }
import ./label { Label }
import ./phrase { Phrase }
import ./samples { brief_label, every_boast, every_warning, texts }

fn blows_for(label: Label, tuner: Tuner, seed: Int) -> List<Blow>? {
  var rng = random.new(seed)
  couplet = verse.from_label(label)
  finish(couplet, Taste(tuner, couplet, Heard(), edit rng))
}

test "a tuner finishes a generated label" (seed: u32, tuner: Tuner) {
  var rng = random.new(seed)
  expect blows_for(label.generate(edit rng), tuner, seed) is not none
}

test "the same label gives many different verses" {
  verses = List.filled_by(30, seed => {
    blows = blows_for(brief_label(), :ivy, seed) else panic("no verse")
    texts(after(verse.from_label(brief_label()), blows) else panic("a blow isn't allowed"))
  })

  expect Set.of(verses).size >= 25
}

test "every boast can be answered with its own retort" {
  var rng = random.new(1)
  unanswered = every_boast().filter(sung => {
    var answer = verse.answer_to(sung.at, sung.tune)
    for word in Phrase(boasts[sung.at].retort).words { answer.keep(word) }
    finish(answer, Taste(:ivy, answer, Heard(), edit rng)) is none
  })

  expect unanswered.map(sung => sung.marked()) == []
}

test "late in the night, an answer still uses the retort that was written for the boast" {
  set_time_limit(120s)
  var rng = random.new(1), heard = Heard()
  for _ in 0..10 * boasts.size { heard.note(rng.below(boasts.size)) }
  tuner = each(Tuner.all)
  evaded = every_boast().filter(sung => {
    answer = verse.answer_to(sung.at, sung.tune)
    blows = finish(answer, Taste(tuner, answer, heard, edit rng)) else panic("no answer")
    end = after(answer, blows) else panic("a blow isn't allowed")
    not end.lines[1].words().starts_with(Phrase(boasts[sung.at].retort).words)
  })

  expect evaded.map(sung => sung.marked()) == []
}
