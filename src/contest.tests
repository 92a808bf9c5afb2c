import ./samples { texts }

test "a round leaves both verses finished, and the next changes them both" (seed: u32) {
  var contest = Contest(seed)
  _ = contest.play_round()
  before = contest.verses
  _ = contest.play_round()
  for side in 0..2 {
    expect before[side].is_finished() and contest.verses[side].is_finished()
    expect texts(before[side].couplet) != texts(contest.verses[side].couplet)
  }
}

test "the tuners take turns" {
  var contest = Contest(1)
  strokes = contest.play_round()
  expect strokes[0].tuner != strokes[1].tuner and strokes[0].tuner == strokes[2].tuner
}

test "blows stretch, sink and swap, and often knock the neighbor out of rhyme" {
  var contest = Contest(1), strokes = List<Stroke>()
  for _ in 0..20 {
    strokes += contest.play_round() + contest.play_round()
    contest.name_winner(:ivy)
  }

  for move in stroke.Move.all {
    expect strokes.count(blow => blow.change().move() == move) * 12 >= strokes.size
  }

  expect strokes.count(blow => blow.effect() == :knocks_out_rhyme) * 7 >= strokes.size
}

test "a winner is named only after a round, and then a new drum rolls in" {
  var contest = Contest(1)
  first = contest.label
  expect contest.name_winner(:ivy) fails :not_hammered_yet

  _ = contest.play_round()
  contest.name_winner(:ivy)
  expect contest.wins == [0, 1] and contest.drum_number() == 2 and contest.label != first
  expect texts(contest.verse(:ivy).couplet).join(" ") == contest.label.text()
}
