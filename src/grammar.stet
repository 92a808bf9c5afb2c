// The grammar says what may stand in each slot of a line. Any mix of its choices reads as English,
// though few of them scan.
//
//     front                  | head         | body          | aside      | tail
//                            |              | Keep upright, | my friend, | when you hear me play metal
//     My hammer is king, and | the contents | won't settle  |            |
import ./boast { Boast, BoastKind, Theme, boasts }
import ./label { Warning, WarningKind }
import ./phrase { Phrase }
import ./rules
import ./tune { Tune }

pub type Slot = front | head | body | aside | tail

pub type Favor =
  | welcome
  | makeshift    // a tuner who can would sooner use something else
  | last_resort  // only if nothing else will make a verse

pub data Choice {
  phrase: Phrase,
  boast: Size? = none,  // the position in `boasts` of the one that it holds
  tune: Tune? = none,   // the one that its boast names
  favor: Favor = :welcome,
}

// What a line is for, which decides how it takes a boast.
pub type Role = warning(Warning) | quotation | retort

// The grammar of one line. A line begins with the first choice in each slot.
pub data Form {
  choices: [List<Choice>; 5],
  warning: List<Text>,  // the words that the line has to be recognized by, and none in an answer
  theme: Theme?,
  role: Role,
} where choices.all(slot => not slot.is_empty())

pub fn Form.choices_in(self, slot: Slot) -> [Choice] { @choices[Int(slot)] }

// The same grammar, with the boasts about a tune, and any wordings that they need, after its other
// choices.
pub fn Form.with_tune(self, tune: Tune) -> Form {
  claim every slot in 0..5 { @choices[slot].is_prefix_of(result.choices[slot]) }
  claim result.warning == @warning
  claim if @role is :quotation { identical(result, self) }

  if @role is :quotation { return copy self }

  var choices = @choices
  for slot in [Slot.front, Slot.tail] { choices[Int(slot)] += boast_choices(@role, slot, tune) }

  // Some warnings have no wording that ends on a beat, apart from their spares.
  if tune.must_follow_a_beat() and @role is :warning(warning) {
    for marked in warning.spares { choices[Int(Slot.body)].push_unique(last_resort(marked)) }
  }

  Form { ..self, choices }
}

const lead_ins: List<Text> = [
  "just", "now", "I *warn you,", "I *beg you,", "be *wise and", "take *heed and",
]

const asides: List<Text> = [
  ", my *friend,",
  ", my *dear,",
  ", old *pard-ner,",
  ", dear *ri-val,",
  ", pro-*fess-or,",
  ", if you *please,",
  ", if you *can,",
  "to-*night",
]

// What may stand in for a hazard's own subject or verb.
table stand_in_subjects(kind: WarningKind) -> List<Text> {
  :order   => []
  :fluid   => ["the *judg-es", "the *danc-ers", "the *crowds"]
  :fitting => ["your *tro-phies", "your *med-als", "your *cups"]
}

table stand_in_verbs(kind: WarningKind) -> List<Text> {
  :order   => []
  :fluid   => ["may *dance", "may well *dance", "may *sing", "may ap-*plaud"]
  :fitting => ["may *blush", "may well *blush", "may *cry", "may com-*plain"]
}

// What joins a boast to the warning before it.
table links_after(warning: WarningKind, boast: BoastKind) -> List<Text> {
  _        | :flourish => [""]
  _        | :dare     => [";"]
  :order   | _         => [";", ", for"]
  :fluid   | :brag     => [";", ", for", ", and"]
  :fluid   | :jab      => [";", ", while"]
  :fitting | :brag     => [";", ", but", ", while"]
  :fitting | :jab      => [";", ", for", ", and"]
}

// What joins a boast to the warning after it.
table links_before(warning: WarningKind, boast: BoastKind) -> List<Text> {
  _        | :flourish => [","]
  _        | :dare     => [";"]
  :order   | _         => [";", ", so"]
  :fitting | :brag     => [";", ", but"]
  _        | _         => [";", ", and"]
}

pub fn form_of(warning: Warning) -> Form {
  claim result.warning == warning.words()

  kind = warning.kind
  role = Role.warning(warning)
  heads = if kind == :order {
    optional(if warning.is_polite { "please" } else { "" }, lead_ins)
  } else {
    from_label(warning.subjects) + makeshifts(stand_in_subjects(kind))
  }

  Form {
    choices: [
      with_boasts(role, :front),
      heads,
      from_label(warning.predicates) + makeshifts(stand_in_verbs(kind)),
      optional(warning.small_print, asides),
      with_boasts(role, :tail),
    ],
    warning: warning.words(),
    theme: warning.theme,
    role,
  }
}

const reminders: List<Text> = [
  "you *told the whole *pan-yard,",
  "you *sang to the *judge,",
  "you *said on the *last drum,",
  "last *time you were *crow-ing,",
  "you *crowed for the *crowd,",
  "you *won with your *sto-ry,",
  "I *heard you de-*clare,",
]

// For a tuner who has been told to whack the retort that was made for the occasion.
const spare_retorts: List<Text> = [
  "I've *heard that be-*fore",
  "go *tell it to *some-one",
  "that *note has gone *stale",
  "the *judge was too *kind",
]

table links_after_retort(boast: BoastKind) -> List<Text> {
  :brag or :jab => [";", ", and"]
  :dare         => [";"]
  :flourish     => []
}

// The two lines in which a loser answers one of the winner's boasts. They begin as bare steel.
//
//     You told the whole panyard, "My hammer is king."
//     Then call an election; I teach steel to sing.
pub fn answer_forms(winning_boast: Size, tune: Tune? = none) -> (Form, Form) {
  require boasts[winning_boast].suits(tune)

  claim rules.must_quote(result.0, winning_boast, tune)

  winning = boasts[winning_boast]
  nothing = Choice { phrase: Phrase {} }
  said = Phrase(winning.about(tune))
  quote = Choice {
    phrase: Phrase { ..said, text: "\"{phrase.capitalized(said.text)}\"" },
    boast: winning_boast,
    tune,
  }

  spares = spare_retorts.map(marked => last_resort(marked))
  retorts = [nothing, Choice { phrase: Phrase(winning.retort) }] + spares
  (
    Form {
      choices: [[nothing], optional("", reminders), [nothing], [nothing], [nothing, quote]],
      warning: [],
      theme: none,
      role: :quotation,
    },
    Form {
      choices: [[nothing], [nothing], retorts, [nothing], with_boasts(:retort, :tail)],
      warning: [],
      theme: none,
      role: :retort,
    },
  )
}

// The choices for a slot that's never empty, of which the label prints the first.
fn from_label(marked: [Text]) -> List<Choice> {
  List.filled_by(marked.size, i => {
    if i == 0 { makeshift(marked[i]) } else { Choice { phrase: Phrase(marked[i]) } }
  })
}

// The choices for a slot that may be empty, and where the label may have printed something.
fn optional(printed: Str, others: [Text]) -> List<Choice> {
  var choices = List<Choice>()
  if not printed.is_empty() { choices.push(makeshift(printed)) }
  choices.push(Choice { phrase: Phrase {} })
  choices + makeshifts(others)
}

fn makeshift(marked: Str) -> Choice { Choice { phrase: Phrase(marked), favor: :makeshift } }

fn last_resort(marked: Str) -> Choice { Choice { phrase: Phrase(marked), favor: :last_resort } }

fn makeshifts(marked: [Text]) -> List<Choice> { marked.map(text => makeshift(text)) }

// The choices for a slot that begins empty, and may take any boast that names no tune.
fn with_boasts(role: Role, slot: Slot) -> List<Choice> {
  [Choice { phrase: Phrase {} }] + boast_choices(role, slot, none)
}

// Each wording of each boast that suits the tune.
fn boast_choices(role: Role, slot: Slot, tune: Tune?) -> List<Choice> {
  var choices = List<Choice>()
  for at, boast in boasts {
    if not boast.suits(tune) { continue }
    said = boast.about(tune)
    for link in links(role, slot, boast.kind) {
      marked = if slot == :front { "{said}{link}" } else { "{link} {said}" }
      choices.push(Choice { phrase: Phrase(marked.trim()), boast: at, tune })
    }
  }

  choices
}

// There are none for a slot that takes no boast of the tuner's choosing.
fn links(role: Role, slot: Slot, boast: BoastKind) -> List<Text> {
  match (role, slot) {
    (:warning(warning), :front) => links_before(warning.kind, boast)
    (:warning(warning), :tail) => links_after(warning.kind, boast)
    (:retort, :tail) => links_after_retort(boast)
    else => []
  }
}
