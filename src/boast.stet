// The half lines that the tuners hammer into a label, from stock/boasts.txt.
import ./phrase { Phrase }
import ./stock

pub table Tuner | title: Str {
  fitz          | "Fitz"
  ivy           | "Ivy"
}

pub fn Tuner.rival(self) -> Tuner {
  if self == :fitz { :ivy } else { :fitz }
}

// What a warning is about. A boast on the same theme sounds as if it were made for it.
pub type Theme = heat | pressure | motion | wet | noise | damage

pub type BoastKind = brag | jab | flourish

pub data Boast {
  voice: Tuner?,  // none if it suits them both
  kind: BoastKind,
  theme: Theme?,
  marked: Text,  // with its scansion, as `Phrase` reads it
  retort: Text,  // marked in the same way
}

const boasts_file: [u8] = embed "stock/boasts.txt"
pub const boasts: List<Boast> = stock.rows(boasts_file).map(row => read_boast(row))

fn read_boast(row: [Text]) -> Boast {
  [heading, marked, retort] = row else panic("a boast needs three cells")
  tags = heading.words().list()
  Boast {
    voice: if tags[0] == "both" {
      none
    } else {
      Tuner.from_name(tags[0]) else panic("no such tuner")
    },
    kind: BoastKind.from_name(tags[1]) else panic("no such kind of boast"),
    theme: tags.get(2).map(name => read_theme(name)),
    marked,
    retort,
  }
}

pub fn read_theme(name: Str) -> Theme { Theme.from_name(name) else panic("no such theme") }
