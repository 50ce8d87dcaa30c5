// Finds the entry that answers for a mention, where the localizer hasn't answered herself.
import unicode
import ./grammar { Case }
import ./mentions { Mention, Scan }
import ./pieces { Piece, Signs, has_line_break }
import ./readings { Meaning }
import ./sentences { is_button_noun, is_filler, sentence_start }
import ./setup { Id, Setup }

pub type Verdict = in_case(Case) | ordinary

// What applies to a mention, which is the same on every platform. Several entries may say it.
pub data Ruling { verdict: Verdict, entries: List<Id> }

// A `Key` is one piece of an entry or a line, as it's compared.
type Key = Text

data KeyedLeadIn { id: Id, keys: List<Key>, word_count: Int, form: Case }

// A phrase, cut in two where a name in it might start.
data KeyedPhrase { id: Id, before: List<Key>, rest: List<Key>, scope: Text }

// The entries, arranged for looking up. A lead-in is listed under its last piece, and a phrase
// under each of its pieces.
pub type Glossary {
  signs: Signs,
  lead_ins: Map<Key, List<KeyedLeadIn>> = Map(),
  phrases: Map<Key, List<KeyedPhrase>> = Map(),
}

pub fn Glossary.new(setup: Setup, signs: Signs) -> Glossary {
  var glossary = Glossary { signs }
  for lead_in in setup.lead_ins {
    keys = glossary.keys_of(lead_in.words)
    last = keys.last() else continue
    word_count = keys.count(key => key == " ") + 1
    glossary.lead_ins.get_or_insert(last, [])
      .push(KeyedLeadIn { id: lead_in.id, keys: copy keys, word_count, form: lead_in.form })
  }

  for phrase in setup.phrases {
    keys = glossary.keys_of(phrase.words)
    for at, key in keys {
      glossary.phrases.get_or_insert(key, []).push(KeyedPhrase {
        id: phrase.id,
        before: keys[..at],
        rest: keys[at..],
        scope: phrase.scope,
      })
    }
  }

  glossary
}

// `answer` is her own, and is empty if she hasn't given one.
pub fn Glossary.ruling(
  self,
  mention: Mention,
  scan: Scan,
  line_id: Str,
  answer: [Meaning],
  setup: Setup,
) -> Ruling? {
  // No entry applies to a mention that she has answered, even if that answer no longer fits.
  claim answer.is_empty() or result is none

  // A lead-in never applies to a verb's object, or to a name that can't be in its case.
  claim if result?.verdict is some(:in_case(form)) {
    not readings.is_object(mention, setup) and any sense in mention.senses { sense.form == form }
  }

  // Only she can say that a picture is no button.
  claim result is none or every sense in mention.senses { sense.form != :picture }

  if not answer.is_empty() or mention.is_listed_picture() { return none }
  met = @lead_ins_meeting(scan.pieces[..mention.at])
  if not met.is_empty() { return by_lead_ins(met, mention, setup) }
  round = @phrases_round(scan.pieces, mention.at, line_id)
  if round.is_empty()
      or is_in_brackets(scan.pieces, mention.at)
      or follows_a_verb(scan, mention.at) {
    return none
  }

  Ruling { verdict: :ordinary, entries: round }
}

fn by_lead_ins(met: [KeyedLeadIn], mention: Mention, setup: Setup) -> Ruling? {
  most = try met.map(lead_in => lead_in.word_count).max()
  longest = met.filter(lead_in => lead_in.word_count == most)
  form = longest[0].form
  applies = longest.all(lead_in => lead_in.form == form)
    and mention.senses.any(sense => sense.form == form)
    and not readings.is_object(mention, setup)
  if not applies { return none }
  Ruling { verdict: :in_case(form), entries: longest.map(lead_in => lead_in.id) }
}

// Returns the lead-ins that meet a name, given the pieces before it.
fn Glossary.lead_ins_meeting(self, before: [Piece]) -> List<KeyedLeadIn> {
  var met = List<KeyedLeadIn>()
  if @lead_ins.is_empty() { return met }

  // A lead-in may itself end in a word that it could reach past, such as "teraz".
  for at, piece in reverse before {
    if piece.kind != :space and @lead_ins.get(@keys_in([piece]).last() else "") is some(listed) {
      for lead_in in listed {
        if @ends_with(before[..at + 1], lead_in.keys) and not met.has(lead_in) { met.push(lead_in) }
      }
    }

    if not is_filler(piece) { break }
  }

  met
}

// Returns the phrases that a name is wholly inside, of those that fit its line and have no word for
// "button" before them.
fn Glossary.phrases_round(self, parts: [Piece], at: Int, line_id: Str) -> List<Id> {
  var found = List<Id>()
  if @phrases.is_empty() { return found }
  name = @keys_of(parts[at].text)
  listed = @phrases.get(name.first() else return found) else return found
  for phrase in listed {
    is_round = line_id.starts_with(phrase.scope)
      and phrase.rest.starts_with(name)
      and @starts_with(parts[at + 1..], phrase.rest[name.size..])
      and @ends_with(parts[..at], phrase.before)
      and not @follows_a_button_word(parts, at, phrase)
    if is_round and not found.has(phrase.id) { found.push(phrase.id) }
  }

  found
}

fn Glossary.follows_a_button_word(self, parts: [Piece], at: Int, phrase: KeyedPhrase) -> Bool {
  earlier = @keys_in(parts[sentence_start(parts, at)..at])

  // The phrase may have begun in an earlier sentence.
  outside = max(earlier.size - phrase.before.size, 0)
  earlier[..outside].any(key => is_button_noun(key))
}

// Any pair of square brackets counts, whatever else is in it.
fn is_in_brackets(parts: [Piece], at: Int) -> Bool {
  var depth = 0
  for piece in parts[..at] {
    if piece.text == "[" { depth += 1 }
    if piece.text == "]" and depth > 0 { depth -= 1 }
  }

  depth > 0 and parts[at..].any(piece => piece.text == "]")
}

fn follows_a_verb(scan: Scan, at: Int) -> Bool {
  verb = scan.verbs.last_where(found => found.at < at) else return false
  verb.at >= sentence_start(scan.pieces, at)
}

fn Glossary.starts_with(self, parts: [Piece], keys: [Key]) -> Bool {
  @keys_in(parts.first_items(keys.size)).starts_with(keys)
}

fn Glossary.ends_with(self, parts: [Piece], keys: [Key]) -> Bool {
  @keys_in(parts.last_items(keys.size)).ends_with(keys)
}

fn Glossary.keys_of(self, words: Str) -> List<Key> {
  pieces.split(unicode.trim(words), @signs).map(key_of)
}

// A name is cut up again, since an entry may have some or all of its words.
fn Glossary.keys_in(self, parts: [Piece]) -> List<Key> {
  parts.flat_map(piece => if piece.kind == :name { @keys_of(piece.text) } else { [key_of(piece)] })
}

// A line break isn't one of the spaces that may stand between an entry's words.
fn key_of(piece: Piece) -> Key {
  if piece.kind == :space and has_line_break(piece.text) { "\n" } else { piece.plain() }
}
