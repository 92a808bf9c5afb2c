// Helpers for tests that set a couplet up by hand.
import ./boast { boasts }
import ./grammar { Slot }
import ./label { Label, Warning, WarningKind }
import ./phrase { Phrase }
import ./tune { Tune }
import ./verse { Blow, Couplet, LineIndex, Spot }

// Every warning that a label can carry.
pub fn every_warning() -> List<Warning> {
  WarningKind.all.flat_map(kind => label.warnings_of(kind)).flat_map(w => w.padded_forms() + [w])
}

pub fn taught(typed: Str) -> Tune { tune.parse(typed) else panic("the word isn't well marked") }

// A word of each shape, none of which is in the stock.
pub const shapes: List<Text> = ["love", "MAN-go", "u-NITE", "CAR-ni-val", "ca-LYP-so", "tri-ni-DAD"]

// A boast as it's sung, by its position in `boasts`.
pub data Sung { at: Size, tune: Tune? }

pub fn Sung.marked(self) -> Text { boasts[@at].about(@tune) }

pub fn Sung.words(self) -> List<Text> { Phrase(@marked()).words }

pub fn boasts_about(tune: Tune?) -> List<Sung> {
  List.filled_by(boasts.size, at => Sung { at, tune }).filter(sung => boasts[sung.at].suits(tune))
}

// One that names a tune is here once for each shape of word that it suits.
pub fn every_boast() -> List<Sung> {
  boasts_about(none) + shapes.flat_map(typed => boasts_about(taught(typed)))
}

pub fn label_reading(first: Str, second: Str) -> Label {
  Label { warnings: [warning_reading(first), warning_reading(second)] }
}

fn warning_reading(text: Str) -> Warning {
  every_warning().first_where(warning => warning.text() == text) else panic("no such warning")
}

pub fn brief_label() -> Label { label_reading("Keep upright.", "Contents may settle.") }

// The blow that puts this text in a slot.
pub fn blow_for(couplet: Couplet, line: LineIndex, slot: Slot, text: Str) -> Blow {
  pick = couplet.lines[line].form.choices_in(slot).find_where(choice => choice.phrase.text == text)
  Blow { spot: Spot { line, slot }, pick: pick else panic("the grammar has no such phrase") }
}

pub fn put(edit couplet: Couplet, line: LineIndex, slot: Slot, text: Str) {
  if not couplet.strike(blow_for(couplet, line, slot, text)) { panic("the blow isn't allowed") }
}

// Keep upright, my friend, when you hear me play metal.
// My hammer is king, and the contents won't settle.
pub fn finished_couplet() -> Couplet {
  var couplet = verse.from_label(brief_label())
  put(edit couplet, 0, :aside, ", my friend,")
  put(edit couplet, 0, :tail, "when you hear me play metal")
  put(edit couplet, 1, :front, "my hammer is king, and")
  put(edit couplet, 1, :head, "the contents")
  put(edit couplet, 1, :body, "won't settle")
  couplet
}

pub fn texts(couplet: Couplet) -> List<Text> { couplet.lines.map(line => line.text()) }
