// Finds the old controls' names in a line, and says which forms each could be.
import unicode
import ./checks/unlisted_pictures
import ./glossary { Glossary }
import ./grammar { Form, VerbForm }
import ./pieces { Piece, Signs }
import ./setup { Control, Id, Platform, Setup, blank_cases }

// `spelling` is the name as the localizer typed it. `other_name` is its place among the control's
// other names, and is none for the main name, the symbol and the picture.
pub data Sense { control: Id, form: Form, spelling: Text, other_name: Int? = none }
pub data VerbSense { verb: Id, form: VerbForm, takes: Form }

// Many names start with one word, so `last` has the last piece as it's compared, to tell them apart
// quickly. A picture counts as a symbol here.
type Entry { pieces: List<Piece>, last: Text, is_symbol: Bool, senses: List<Sense> }
  claim @pieces.size > 0 and @last == @pieces[@pieces.size - 1].plain()

// The vocabulary, arranged for looking up. A name is listed under its first piece.
pub type Lexicon {
  pub readonly signs: Signs,
  pub readonly picture_labels: Set<Text>,
  pub readonly glossary: Glossary,
  pub readonly sticks: List<Id> = [],
  pub readonly stick_symbols: List<Text> = [],
  pub readonly pressing_verbs: List<Id> = [],
  names: Map<Text, List<Entry>> = Map(),
  name_words: Set<Text> = Set(),
  verbs: Map<Text, List<VerbSense>> = Map(),
}

pub fn Lexicon.new(setup: Setup) -> Lexicon {
  // Every form of every old control is looked for.
  claim every control in setup.source.controls {
    every form, spelling in control.forms {
      result.lists(Sense { control: control.id, form, spelling })
    }
  }

  // So is every form of each of its other names, as that control's own.
  claim every control in setup.source.controls {
    every at, other in control.other_names {
      every form, spelling in other.forms {
        result.lists(Sense { control: control.id, form, spelling, other_name: at })
      }
    }
  }

  var lexicon = Lexicon {
    signs: signs_of(setup),
    picture_labels: unlisted_pictures.labels_of(setup.source),
    glossary: Glossary(setup, signs_of(setup)),
  }

  for control in setup.source.controls {
    lexicon.add_control(control)
    if setup.verb_for(control, :press) is some(verb) and pieces.plain(verb.name()) == "wychyl" {
      lexicon.sticks.push(control.id)
      if control.forms.get(:symbol) is some(symbol) {
        lexicon.stick_symbols.push(pieces.plain(symbol))
      }
    }
  }

  for verb in setup.verbs {
    if pieces.plain(verb.name()) is "naciśnij" | "wciśnij" | "kliknij" {
      lexicon.pressing_verbs.push(verb.id)
    }

    for form, word in verb.forms {
      lexicon.verbs.get_or_insert(pieces.plain(word), [])
        .push(VerbSense { verb: verb.id, form, takes: verb.takes })
    }
  }

  lexicon
}

fn signs_of(setup: Setup) -> Signs {
  Signs {
    symbols: all_symbols(setup),
    pictures: written_as(:picture, setup.source)
      + setup.targets.flat_map(target => written_as(:picture, target)),
  }
}

// Returns every platform's symbols, and the old ones in capitals too.
fn all_symbols(setup: Setup) -> List<Text> {
  old_symbols = written_as(:symbol, setup.source)
  old_symbols
    + old_symbols.map(symbol => unicode.upper(symbol))
    + setup.targets.flat_map(target => written_as(:symbol, target))
}

fn written_as(form: Form, platform: Platform) -> List<Text> {
  platform.controls.filter_map(control => control.usable_form(form))
}

pub spec fn Lexicon.lists(self, sense: Sense) -> Bool { is_listed(sense, @names, @signs) }

spec fn is_listed(sense: Sense, names: Map<Text, List<Entry>>, signs: Signs) -> Bool {
  opaque
  parts = pieces.split(sense.spelling, signs)
  first = parts.first() else return true
  entries = names.get(first.plain()) else return false
  any entry in entries { entry.pieces == parts and entry.senses.has(sense) }
}

fn Lexicon.add_control(edit self, control: Control) {
  claim @signs == old @signs
  claim every sense: Sense {
    if (old self).lists(sense) { @lists(sense) }
  }

  claim every form, spelling in control.forms {
    @lists(Sense { control: control.id, form, spelling })
  }

  claim every at, other in control.other_names {
    every form, spelling in other.forms {
      @lists(Sense { control: control.id, form, spelling, other_name: at })
    }
  }

  @add_name(control.id, none, control.forms)
  for at, other in control.other_names { @add_name(control.id, at, other.forms) }
}

fn Lexicon.add_name(edit self, control: Id, other_name: Int?, forms: Map<Form, Text>) {
  claim @signs == old @signs
  claim every sense: Sense {
    if (old self).lists(sense) { @lists(sense) }
  }

  claim every form, spelling in forms { @lists(Sense { control, form, spelling, other_name }) }

  // A case that was left blank might be spelled like any of the others.
  blanks = blank_cases(forms)
  for form, spelling in forms {
    is_symbol = not form.is_case()
    possible: List<Form> = if is_symbol { [form] } else { [form] + copy blanks }
    @add_spelling(control, other_name, spelling, possible, is_symbol)
  }
}

fn Lexicon.add_spelling(
  edit self,
  control: Id,
  other_name: Int?,
  spelling: Text,
  forms: [Form],
  is_symbol: Bool,
) {
  claim @signs == old @signs
  claim every sense: Sense {
    if (old self).lists(sense) { @lists(sense) }
  }

  claim every form in forms { @lists(Sense { control, form, spelling, other_name }) }

  parts = pieces.split(spelling, @signs)
  first = (parts.first() else return).plain()
  for part in parts { @name_words.add(part.plain()) }
  senses = forms.map(form => Sense { control, form, spelling, other_name })
  last = parts[parts.size - 1].plain()
  @names.get_or_insert(first, []).push(Entry { pieces: parts, last, is_symbol, senses })
}

// Whether a run of pieces spells one of the listed names.
pub spec fn Lexicon.is_name(self, run: [Piece]) -> Bool {
  opaque
  first = run.first() else return false
  entries = @names.get(first.plain()) else return false
  any entry in entries { entry.pieces.size == run.size and entry.starts(run) }
}

// Whether no name can be spelled from the pieces that aren't already names.
pub spec fn Lexicon.has_found_all(self, parts: [Piece]) -> Bool {
  every to in 0..=parts.size {
    every from in 0..to {
      if @is_name(parts[from..to]) {
        any at in from..to { parts[at].kind == :name }
      }
    }
  }
}

// Returns a line's pieces, with each old name as one. The longest name wins, so "przycisk A" isn't
// also found as "A".
pub fn Lexicon.join_names(self, parts: [Piece]) -> List<Piece> {
  // No text is lost, and none is in two names.
  claim pieces.joined(result) == pieces.joined(parts)

  // No old name is passed over.
  claim @has_found_all(result)

  // No placeholder becomes part of a name, where it would be replaced.
  claim result.filter(piece => piece.kind == :placeholder)
    == parts.filter(piece => piece.kind == :placeholder)

  var found = List<Piece>(), at = 0

  // This many pieces have been copied since the last name, and no name starts at any of them.
  spec var copied = 0
  while at < parts.size {
    invariant 0 <= copied <= at <= parts.size and copied <= found.size
    invariant found[found.size - copied..] == parts[at - copied..at]
    invariant copied == found.size or found[found.size - copied - 1].kind == :name
    invariant every from in at - copied..at {
      every to in from + 1..=parts.size { not @is_name(parts[from..to]) }
    }

    invariant @has_found_all(found)
    invariant pieces.joined(found) == pieces.joined(parts[..at])
    invariant found.filter(piece => piece.kind == :placeholder)
      == parts[..at].filter(piece => piece.kind == :placeholder)

    size = @longest_name(parts[at..])
    if size == 0 {
      prove every to in at + 1..=parts.size { not @is_name(parts[at..to]) } by {
        prove parts[at..to] == parts[at..][..to - at]
      }

      found.push(parts[at])
      at += 1
      spec copied += 1
      prove every from in found.size - copied..found.size { not @is_name(found[from..]) } by {
        prove found[from..] == parts[at - (found.size - from)..at]
      }
    } else {
      found.push(Piece { text: pieces.text_of(parts[at..at + size]), kind: :name })
      at += size
      spec copied = 0
    }
  }

  found
}

fn Lexicon.longest_name(self, parts: [Piece]) -> Size {
  claim every size in result + 1..=parts.size { not @is_name(parts[..size]) }
  claim result <= parts.size and every piece in parts[..result] { piece.kind != :placeholder }

  entries = @names.get(parts[0].plain()) else return 0
  plains = plains_for(entries, parts)
  var longest: Size = 0
  for at, entry in entries {
    invariant every earlier in entries[..at] {
      if earlier.starts(parts) { earlier.pieces.size <= longest }
    }

    if entry.may_start(plains) and entry.starts(parts) { longest = max(longest, entry.pieces.size) }
  }

  longest
}

// Returns as many of the pieces as these names could take up, as they're compared.
fn plains_for(entries: [Entry], parts: [Piece]) -> List<Text> {
  claim every entry in entries {
    if entry.starts(parts) { entry.may_start(result) }
  }

  var most = 0
  for at, entry in entries {
    invariant every earlier in entries[..at] { earlier.pieces.size <= most }

    most = max(most, entry.pieces.size)
  }

  parts.first_items(most).map(part => part.plain())
}

fn Entry.may_start(self, plains: [Text]) -> Bool { plains.get(@pieces.size - 1) == @last }

fn Entry.starts(self, parts: [Piece]) -> Bool {
  // A name matches where it's written just as she typed it. Other capitals, spaces and accents are
  // only tested.
  claim if @pieces.is_prefix_of(parts) and every piece in @pieces { piece.kind != :placeholder } {
    result
  }

  if parts.size < @pieces.size { return false }
  for at, wanted in @pieces {
    part = parts[at]
    if part.kind == :placeholder or part.plain() != wanted.plain() { return false }
    if (part.kind == :picture or wanted.kind == :picture) and part != wanted { return false }

    // A symbol or a single letter has to be as typed or all capitals, since "a" is a Polish word.
    is_exact = wanted.kind == :word and (@is_symbol or wanted.text.char_count() == 1)
    if is_exact and part.text != wanted.text and part.text != unicode.upper(wanted.text) {
      return false
    }
  }

  true
}

pub fn Lexicon.senses(self, name: Str) -> List<Sense> {
  // A spelling that several forms or controls share has the senses of them all.
  spec run = pieces.split(name, @signs)
  claim if run.first() is some(first) and @names.get(first.plain()) is some(listed) {
    every entry in listed {
      if entry.pieces.size == run.size and entry.starts(run) {
        every sense in entry.senses { result.has(sense) }
      }
    }
  }

  parts = pieces.split(name, @signs)
  entries = @names.get(parts[0].plain()) else return []
  plains = plains_for(entries, parts)
  var senses = List<Sense>()
  for entry in entries {
    if entry.pieces.size == parts.size and entry.may_start(plains) and entry.starts(parts) {
      senses.extend(entry.senses)
    }
  }

  senses
}

// Returns each word that starts a name in one of its cases, as it's compared.
pub fn Lexicon.first_words(self) -> List<Text> {
  @names.keys().filter(word => @names[word].any(entry => not entry.is_symbol))
}

pub fn Lexicon.verb_senses(self, piece: Piece) -> List<VerbSense> {
  if piece.kind != :word { return [] }
  @verbs.get(piece.plain()) else []
}

pub fn Lexicon.is_in_a_name(self, piece: Piece) -> Bool {
  piece.kind == :word and @name_words.has(piece.plain())
}
