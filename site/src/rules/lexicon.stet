// Finds the old controls' names in a line, and says which forms each could be.
import ./grammar { Form, VerbForm }
import ./pieces { Piece }
import ./setup { Control, Id, Setup }

// `spelling` is the name as the localizer typed it.
pub data Sense { control: Id, form: Form, spelling: Text }
pub data VerbSense { verb: Id, form: VerbForm, takes: Form }

data Entry { pieces: List<Piece>, is_symbol: Bool, senses: List<Sense> }

// The vocabulary, arranged for looking up. A name is listed under its first piece.
pub type Lexicon {
  pub readonly symbols: List<Text>,
  pub readonly sticks: List<Id> = [],
  pub readonly stick_symbols: List<Text> = [],
  pub readonly pressing_verbs: List<Id> = [],
  names: Map<Text, List<Entry>> = Map(),
  name_words: Set<Text> = Set(),
  verbs: Map<Text, List<VerbSense>> = Map(),
}

pub fn Lexicon.new(setup: Setup) -> Lexicon {
  controls = setup.source.controls + setup.targets.flat_map(target => target.controls)
  var lexicon = Lexicon { symbols: controls.filter_map(control => control.forms.get(:symbol)) }
  for control in setup.source.controls {
    lexicon.add_control(control)
    if setup.verb_for(control, :press) is some(verb) and pieces.plain(verb.name()) == "wychyl" {
      lexicon.sticks.push(control.id)
      if control.forms.get(:symbol) is some(symbol) {
        lexicon.stick_symbols.push(pieces.plain(symbol))
      }
    }
  }

  for verb in setup.verbs {
    if pieces.plain(verb.name()) is "naciśnij" | "wciśnij" | "kliknij" {
      lexicon.pressing_verbs.push(verb.id)
    }

    for form, word in verb.forms {
      lexicon.verbs.get_or_insert(pieces.plain(word), [])
        .push(VerbSense { verb: verb.id, form, takes: verb.takes })
    }
  }

  lexicon
}

fn Lexicon.add_control(edit self, control: Control) {
  // A case that was left blank might be spelled like any of the others.
  blanks = control.blank_cases()
  for form, spelling in control.forms {
    parts = pieces.split(spelling, @symbols)
    first = (parts.first() else continue).plain()
    for part in parts { @name_words.add(part.plain()) }
    is_symbol = form == :symbol
    possible: List<Form> = if is_symbol { [form] } else { [form] + copy blanks }
    senses = possible.map(other => Sense { control: control.id, form: other, spelling })
    @names.get_or_insert(first, []).push(Entry { pieces: parts, is_symbol, senses })
  }
}

// Returns a line's pieces, with each old name as one. The longest name wins, so "przycisk A" isn't
// also found as "A".
pub fn Lexicon.join_names(self, parts: [Piece]) -> List<Piece> {
  // No text is lost, and none is in two names.
  claim pieces.joined(result) == pieces.joined(parts)

  var found = List<Piece>(), at = 0
  while at < parts.size {
    size = @longest_name(parts[at..])
    if size == 0 {
      found.push(parts[at])
      at += 1
    } else {
      found.push(Piece { text: pieces.text_of(parts[at..at + size]), kind: :name })
      at += size
    }
  }

  found
}

fn Lexicon.longest_name(self, parts: [Piece]) -> Size {
  entries = @names.get(parts[0].plain()) else return 0
  var longest: Size = 0
  for entry in entries {
    if entry.starts(parts) { longest = max(longest, entry.pieces.size) }
  }

  longest
}

fn Entry.starts(self, parts: [Piece]) -> Bool {
  if parts.size < @pieces.size { return false }
  for at, wanted in @pieces {
    part = parts[at]
    if part.kind == :placeholder or part.plain() != wanted.plain() { return false }

    // Capitals matter in a symbol or a single letter, since "a" is a Polish word.
    is_exact = wanted.kind == :word and (@is_symbol or wanted.text.char_count() == 1)
    if is_exact and part.text != wanted.text { return false }
  }

  true
}

pub fn Lexicon.senses(self, name: Str) -> List<Sense> {
  parts = pieces.split(name, @symbols)
  entries = @names.get(parts[0].plain()) else return []
  var senses = List<Sense>()
  for entry in entries {
    if entry.pieces.size == parts.size and entry.starts(parts) { senses.extend(entry.senses) }
  }

  senses
}

pub fn Lexicon.verb_senses(self, piece: Piece) -> List<VerbSense> {
  if piece.kind != :word { return [] }
  @verbs.get(piece.plain()) else []
}

pub fn Lexicon.is_in_a_name(self, piece: Piece) -> Bool {
  piece.kind == :word and @name_words.has(piece.plain())
}
