// Helpers for tests that give the yard some orders, and read what it prints.
import ./boast { Tuner }
import ./yard { Yard }

// The yard after some orders, and the passages that it printed for each.
pub data Evening { yard: Yard, replies: List<List<Text>> }

pub fn Evening.new(seed: Int, orders: [Text]) -> Evening {
  var yard = Yard(seed)
  _ = yard.open()
  replies = orders.map(order => yard.hear(order))
  Evening { yard, replies }
}

pub fn Evening.last_reply(self) -> List<Text> { @replies.last() else panic("no order was given") }

// The verses that the last order printed.
pub fn Evening.verses(self) -> Text { verses_in(@last_reply()) }

// The passage that has the label and the verses, which ends a reply.
pub fn verses_in(passages: [Text]) -> Text {
  [verses] = passages.filter(passage => passage.starts_with("The label said"))
    else panic("the reply should show the verses once")
  expect passages.last() == verses
  verses
}

// One tuner's part of that passage.
pub fn sung_by(tuner: Tuner, verses: Str) -> Text {
  verses.split_text("\n\n").first_where(block => block.starts_with("{tuner.title} sings:"))
    else panic("the tuner has no verse")
}

// The line that each blow left, with the change in brackets.
pub fn blows_in(passages: [Text]) -> List<Text> {
  passages
    .filter_map(passage => passage.lines().first_where(row => row.has('[')))
    .map(row => "{row.trim()}")
}

pub fn excuses_in(passages: [Text]) -> List<Text> {
  passages.filter(passage => passage.contains("can't spare"))
}

// These refusals are spelled out again here, so that a slip in show.stet fails a test.
pub const too_early: Text = "Nobody has struck a blow yet. Press Enter to start the hammers."

pub fn link_refusal(tuner: Tuner, link: Str) -> Text {
  "{tuner.title} can't change \"{link}\" without its boast, and that boast has to stay."
}

pub fn couplet_refusal(tuner: Tuner) -> Text {
  "{tuner.title} can't change that without losing the verse, a quote or a kept word from that couplet."
}
