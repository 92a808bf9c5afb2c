import ./meter { Progress }
import ./rhyme

fn is_half_line(marked: Str) -> Bool {
  stresses = Phrase(marked).stresses
  stresses.count(is_beat => is_beat) == 2 and Progress().after(stresses) is not none
}

fn last_word(boast: Boast) -> Text { Phrase(boast.marked).words.last() else panic("empty boast") }

test "every boast and retort is half a line" {
  expect boasts.map(boast => boast.marked).filter(marked => not is_half_line(marked)) == []
  expect boasts.map(boast => boast.retort).filter(marked => not is_half_line(marked)) == []
}

test "every boast rhymes with another" {
  ends = boasts.map(boast => last_word(boast))
  expect ends.filter(end => not ends.any(other => rhyme.rhymes(end, other))) == []
}

test "no boast is listed twice" {
  expect Set.of(boasts.map(boast => boast.marked)).size == boasts.size
}

test "each tuner has plenty to say" {
  tuner = each(Tuner.all)
  expect boasts.count(boast => boast.voice == tuner) >= 80
}

// The welcome says who tunes what.
table instrument(tuner: Tuner) -> Str {
  :fitz => "bass"
  :ivy  => "tenor"
}

// The lines in which this speaker would give an instrument to the one who doesn't tune it.
fn misplacing(speaker: Tuner, lines: [Text]) -> List<Text> {
  lines.filter(marked => {
    said = Phrase(marked).words.join(" ")
    said.contains("my {instrument(speaker.rival())}") or said.contains("your {instrument(speaker)}")
  })
}

test "a tuner brags of their own instrument, and mocks the rival's" {
  tuner = each(Tuner.all)
  own = boasts.filter(boast => boast.voice != tuner.rival())
  expect misplacing(tuner, own.map(boast => boast.marked)) == []
  expect misplacing(tuner.rival(), own.map(boast => boast.retort)) == []
}
