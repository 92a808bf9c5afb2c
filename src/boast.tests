import ./meter { Progress }
import ./rhyme

fn is_half_line(marked: Str) -> Bool {
  stresses = Phrase(marked).stresses
  stresses.count(is_beat => is_beat) == 2 and Progress().after(stresses) is not none
}

fn last_word(boast: Boast) -> Text { Phrase(boast.marked).words.last() else panic("empty boast") }

test "every boast and retort is half a line" {
  expect boasts.map(boast => boast.marked).filter(marked => not is_half_line(marked)) == []
  expect boasts.map(boast => boast.retort).filter(marked => not is_half_line(marked)) == []
}

test "every boast rhymes with another" {
  ends = boasts.map(boast => last_word(boast))
  expect ends.filter(end => not ends.any(other => rhyme.rhymes(end, other))) == []
}

test "no boast is listed twice" {
  expect Set.of(boasts.map(boast => boast.marked)).size == boasts.size
}

test "each tuner has plenty to say" {
  tuner = each(Tuner.all)
  expect boasts.count(boast => boast.voice == tuner) >= 80
}
