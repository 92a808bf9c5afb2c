import ./meter { Progress }
import ./rhyme
import ./samples { boasts_about, every_boast, shapes, taught }

fn is_half_line(marked: Str) -> Bool {
  stresses = Phrase(marked).stresses
  stresses.count(is_beat => is_beat) == 2 and Progress().after(stresses) is not none
}

fn last_word(boast: Boast) -> Text { Phrase(boast.marked).words.last() else panic("empty boast") }

test "every boast and retort is half a line" {
  expect every_boast().map(sung => sung.marked()).filter(marked => not is_half_line(marked)) == []
  expect boasts.map(boast => boast.retort).filter(marked => not is_half_line(marked)) == []
}

test "every boast rhymes with another" {
  ends = boasts.map(boast => last_word(boast))
  expect ends.filter(end => not ends.any(other => rhyme.rhymes(end, other))) == []
}

test "no boast is listed twice" {
  expect Set.of(boasts.map(boast => boast.marked)).size == boasts.size
}

test "each tuner has plenty to say" {
  tuner = each(Tuner.all)
  expect boasts.count(boast => boast.voice == tuner and not boast.names_tune()) >= 80
}

test "each tuner has at least four boasts of their own for each shape of word" {
  tuner = each(Tuner.all)
  expect boasts_about(taught(each(shapes))).count(sung => boasts[sung.at].voice == tuner) >= 4
}

test "every boast suits some word, and names it just once, but not in its retort or as yours" {
  expect Set.of(every_boast().map(sung => sung.at)).size == boasts.size
  for boast in boasts {
    expect boast.marked.count("~") <= 1 and not boast.retort.has('~')
    expect ["your ~", "you're ~", ", ~", "~,"].all(naming => not boast.marked.contains(naming))
  }
}

// A blow from one to the other wouldn't change the words.
test "no taught word turns a boast into one of the others" {
  sayings = boasts.map(boast => Phrase(boast.marked).words)
  for at, words in sayings {
    blank = words.find("~") else continue
    alike = sayings.filter(other => {
      other.size == words.size
        and other.starts_with(words[..blank])
        and other.ends_with(words[blank + 1..])
    })

    expect (boasts[at].marked, alike.size) == (boasts[at].marked, 1)
  }
}

// The welcome says who tunes what.
table instrument(tuner: Tuner) -> Str {
  :fitz => "bass"
  :ivy  => "tenor"
}

// The lines in which this speaker would give an instrument to the one who doesn't tune it.
fn misplacing(speaker: Tuner, lines: [Text]) -> List<Text> {
  lines.filter(marked => {
    said = Phrase(marked).words.join(" ")
    said.contains("my {instrument(speaker.rival())}") or said.contains("your {instrument(speaker)}")
  })
}

test "a tuner brags of their own instrument, and mocks the rival's" {
  tuner = each(Tuner.all)
  own = boasts.filter(boast => boast.voice != tuner.rival())
  expect misplacing(tuner, own.map(boast => boast.marked)) == []
  expect misplacing(tuner.rival(), own.map(boast => boast.retort)) == []
}
