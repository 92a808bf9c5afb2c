// Makes up the label on a drum, from stock/warnings.txt.
import random
import ./boast { Theme }
import ./phrase { Phrase }
import ./stock

pub type WarningKind = order | fluid | fitting

// One sentence of a label. Its phrases are marked as `Phrase` reads them, and the first in each
// list is the one that the label prints.
pub data Warning {
  kind: WarningKind,
  theme: Theme?,
  subjects: List<Text>,  // empty for an order
  predicates: List<Text>,
  spares: List<Text> = [],  // predicates that make room for a tune whose beat comes third
  is_polite: Bool = false,
  small_print: Text = "",
}

pub data Label { warnings: [Warning; 2] }

type Part = order | fluid | fluid_risk | fitting | fitting_risk
data Entry { part: Part, theme: Theme?, phrases: List<Text>, spares: List<Text> }

const warnings_file: [u8] = embed "stock/warnings.txt"
const entries: List<Entry> = stock.rows(warnings_file).map(row => read_entry(row))

fn read_entry(row: [Text]) -> Entry {
  tags = row[0].words().list()
  Entry {
    part: Part.from_name(tags[0]) else panic("no such part of a warning"),
    theme: tags.get(1).map(name => boast.read_theme(name)),
    phrases: row[1..].filter(cell => not cell.starts_with("+")),
    spares: row[1..].filter_map(cell => cell.strip_prefix("+").map(marked => "{marked}")),
  }
}

fn entries_of(part: Part) -> List<Entry> { entries.filter(entry => entry.part == part) }

// Every warning of a kind, without small print.
pub fn warnings_of(kind: WarningKind) -> List<Warning> {
  match kind {
    :order => entries_of(:order).map(order => Warning {
      kind,
      theme: order.theme,
      subjects: [],
      predicates: order.phrases,
      spares: order.spares,
    })
    :fluid => hazards(kind, entries_of(:fluid), entries_of(:fluid_risk))
    :fitting => hazards(kind, entries_of(:fitting), entries_of(:fitting_risk))
  }
}

fn hazards(kind: WarningKind, subjects: [Entry], risks: [Entry]) -> List<Warning> {
  subjects.flat_map(subject => risks.map(risk => Warning {
    kind,
    theme: risk.theme,
    subjects: subject.phrases,
    predicates: risk.phrases,
  }))
}

// The ways to pad a warning out with officialese that still make sense.
pub fn Warning.padded_forms(self) -> List<Warning> {
  small_prints: List<Text> = match @kind {
    :order => if @words()[0] is "keep" | "wear" { ["at all *times"] } else { [] }
    :fluid => ["with-out *warn-ing", "un-der *press-ure"]
    :fitting => ["with-out *warn-ing", "un-der *press-ure", "with *age"]
  }

  var forms = small_prints.map(small_print => Warning { ..self, small_print })
  if @kind == :order { forms.push(Warning { ..self, is_polite: true }) }
  forms
}

// The words by which a warning is recognized, which leave out "please" and the small print.
pub fn Warning.words(self) -> List<Text> {
  subject = @subjects.first() else ""
  Phrase("{subject} {@predicates[0]}").words
}

pub fn Warning.text(self) -> Text {
  parts: List<Text> = [
    if @is_polite { "please" } else { "" },
    @subjects.first() else "",
    @predicates[0],
    @small_print,
  ]

  phrase.sentence(parts.map(part => Phrase(part)))
}

pub fn Label.text(self) -> Text { "{@warnings[0].text()} {@warnings[1].text()}" }

// Most labels have an order and a hazard, either way round, and the rest have two orders.
pub fn generate(edit rng: random.Rng) -> Label {
  order = any_warning(edit rng, warnings_of(:order))
  others = match rng.below(5) {
    0 => warnings_of(:order).filter(other => not other.words().any(w => order.words().has(w)))
    1 | 2 => warnings_of(:fluid)
    else => warnings_of(:fitting)
  }

  var warnings = [order, any_warning(edit rng, others)]
  padded = rng.below(2)
  if rng.chance(0.7) {
    warnings[padded] = any_warning(edit rng, warnings[padded].padded_forms())
  }

  if rng.chance(0.35) { warnings.swap(0, 1) }
  Label { warnings }
}

fn any_warning(edit rng: random.Rng, warnings: [Warning]) -> Warning {
  rng.choice(warnings) else panic("the stock has warnings of every kind")
}
