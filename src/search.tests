import random
import ./grammar { Form }
import ./heard { Heard }
import ./label { Label, WarningKind }
import ./samples { boasts_about, every_warning, shapes, taught }
import ./phrase

// There are too many labels to try them all. But if every warning can end on each of two words that
// rhyme, then any two warnings make a couplet.
test "any two warnings make a couplet" {
  set_time_limit(120s)
  var rng = random.new(1)
  for warning in every_warning() {
    couplet = verse.from_label(Label { warnings: [warning, warning] })
    found = candidates(couplet, 0, Taste(:fitz, couplet, Heard(), edit rng), [])
    ends = found.filter_map(candidate => candidate.line.last_word())
    expect (warning.text(), ends.has("king") and ends.has("sing")) == (warning.text(), true)

    // The judge may keep any word of the label, so each has to fit in some line.
    lost = phrase.words_of(warning.text()).filter(word => not found.any(c => c.line.has_word(word)))
    expect (warning.text(), lost) == (warning.text(), [])
  }
}

// In the same way, if every warning can name each shape of tune in lines that end on two different
// rhymes for "king", then any two taught words fit any label.
test "any two warnings make a couplet for any two tunes" {
  set_time_limit(120s)
  var rng = random.new(1)
  tunes = shapes.map(typed => taught(typed))
  kind = each(WarningKind.all)
  for warning in every_warning().filter(it => it.kind == kind) {
    var couplet = verse.from_label(Label { warnings: [warning, warning] })
    for tune in tunes { couplet = couplet.with_tune(tune) }
    found = candidates(couplet, 0, Taste(:fitz, couplet, Heard(), edit rng), [])
      .filter(candidate => candidate.ending.sound == rhyme.ending_of("king")?.sound)
    for tune in tunes {
      endings = Set.of(found.filter(it => it.line.tune() == tune).map(it => it.ending))
      expect (warning.text(), tune, endings.size >= 2) == (warning.text(), tune, true)
    }
  }
}

test "every line that the search weighs scans and keeps its warning" (seed: u32) {
  var rng = random.new(seed)
  couplet = verse.from_label(label.generate(edit rng))
  found = candidates(couplet, 1, Taste(:ivy, couplet, Heard(), edit rng), [])
  expect found.all(candidate => candidate.line.scans() and candidate.line.is_recognizable())
}

// A grammar that's small enough to try in full. Its boasts are neighbors in the stock, so some
// rhyme.
fn thinned(form: Form, first_boast: Int, edit rng: random.Rng) -> Form {
  var choices = form.choices
  for edit slot in choices {
    slot = [slot[0]] + slot[1..].filter(choice => match choice.boast {
      some(at) => first_boast <= at < first_boast + 3
      none => rng.chance(0.5)
    })
  }

  Form { ..form, choices }
}

// Tries every mix of picks, with none of the search's shortcuts. A whack rules out the phrase at
// its spot, and any boast that the phrase holds.
fn sound_lines(couplet: Couplet, index: LineIndex, whacked: Spot?) -> List<Line> {
  var lines: List<Line> = [couplet.lines[index]]
  for slot in Slot.all {
    var longer = List<Line>()
    for line in lines {
      for pick, choice in line.form.choices_in(slot) {
        if whacked is some(spot) {
          was = couplet.choice(spot)
          if spot == Spot { line: index, slot } and choice == was { continue }
          if was.boast is not none and choice.boast == was.boast { continue }
        }

        var next = line
        next.picks[Int(slot)] = pick
        longer.push(next)
      }
    }

    lines = longer
  }

  lines.filter(line => line.boast() is not none and line.is_recognizable() and line.scans())
}

fn is_couplet(first: Line, second: Line, kept: [Text]) -> Bool {
  rhyme.rhymes(first.last_word() else "", second.last_word() else "")
    and first.boast() != second.boast()
    and kept.all(word => first.has_word(word) or second.has_word(word))
}

// The judge is told that a word can't be kept, or a spot can't change, when the search finds
// nothing.
test "the search finds a couplet whenever trying every line would" {
  set_time_limit(120s)
  var rng = random.new(1), found = 0
  for _ in 0..300 {
    first_boast = (rng.choice(boasts_about(none)) else panic("no boasts")).at
    forms =
      label.generate(edit rng).warnings.map(w => thinned(grammar.form_of(w), first_boast, edit rng))
    var couplet = Couplet(forms[0], forms[1])
    words = forms.flat_map(form => form.choices.flatten()).flat_map(choice => choice.phrase.words)
    for _ in 0..rng.below(3) { couplet.keep(rng.choice(words) else panic("no words")) }

    taste = Taste(:ivy, couplet, Heard(), edit rng)
    whacked: Spot? = if rng.chance(0.5) {
      Spot { line: 1, slot: Slot.all[rng.below(5)] }
    } else {
      none
    }

    demands = whacked.map(spot => demand.of_whack(couplet, spot)) else []

    (firsts, seconds) = (sound_lines(couplet, 0, whacked), sound_lines(couplet, 1, whacked))
    if best_lines(couplet, taste, demands, _ => true) is some([first, second]) {
      expect firsts.has(first) and seconds.has(second) and is_couplet(first, second, couplet.kept)
      found += 1
    } else {
      expect not firsts.any(first => seconds.any(second => is_couplet(first, second, couplet.kept)))
    }
  }

  expect 75 <= found <= 225  // Both outcomes were tried.
}
