// Turns the localizer's answer about one mention into an entry that she could keep for the others.
import unicode
import ./glossary { Glossary, Verdict }
import ./grammar { Case }
import ./lexicon { Lexicon }
import ./mentions { Scan }
import ./pieces { Piece, Signs }
import ./porting { Decisions, Line }
import ./rewriting { Slot }
import ./sentences { is_filler }
import ./setup { Setup }
import ./sheets

// A lead-in, or else a phrase with its scope.
pub data Proposal { verdict: Verdict, words: Text, scope: Text = "" }

// There's none if her entries already say what she answered, if no word leads to the name, or for a
// picture, which no entry applies to.
pub fn propose(
  slot: Slot,
  at: Int,
  scan: Scan,
  line_id: Str,
  setup: Setup,
  lexicon: Lexicon,
) -> Proposal? {
  verdict = try verdict_of(slot)
  mention = scan.mention_at(at)
  if mention.is_listed_picture() { return none }
  ruling = lexicon.glossary.ruling(mention, scan, line_id, [], setup)
  if ruling?.verdict == verdict { return none }
  words = match verdict {
    :ordinary => unicode.words(scan.pieces[at].text).join(" ")
    :in_case(_) => try word_before(scan.pieces[..at])
  }

  Proposal { verdict, words }
}

// There's none if she chose only an action, or the case of a verb's object. If her choice is
// spelled alike in several cases, this is the first of them.
fn verdict_of(slot: Slot) -> Verdict? {
  if not slot.is_answered { return none }
  chosen = slot.roles()
  first = chosen.first() else return Verdict.ordinary
  closes_a_case = slot.all.any(
    reading => reading.meaning is :button(role)
      and role.form.is_case()
      and chosen.all(kept => kept.form != role.form)
  )
  if not closes_a_case or first.governor is not none { return none }
  Verdict.in_case(try Case.of(first.form))
}

// An adverb says little about the case, so it's only taken if no other word is in reach.
fn word_before(before: [Piece]) -> Text? {
  start = before.find_last_where(piece => not is_filler(piece)) else 0
  word = try before[start..].first_where(piece => piece.kind is :word | :name)
  pieces.plain(try unicode.words(word.text).last())
}

pub fn Proposal.add_to(self, edit setup: Setup) {
  match @verdict {
    :in_case(form) => setup.add_lead_in(unicode.trim(@words), form)
    :ordinary => setup.add_phrase(unicode.trim(@words), unicode.trim(@scope))
  }
}

pub fn Proposal.is_listed(self, setup: Setup) -> Bool {
  match @verdict {
    :in_case(form) => setup.lead_ins.any(known => @has_words(known.words) and known.form == form)
    :ordinary =>
      setup.phrases.any(known => @has_words(known.words) and known.scope == unicode.trim(@scope))
  }
}

// Whether a lead-in has the same words and another case, so that neither would apply.
pub fn Proposal.is_contradicted(self, setup: Setup) -> Bool {
  @verdict is :in_case(form)
    and setup.lead_ins.any(known => @has_words(known.words) and known.form != form)
}

fn Proposal.has_words(self, words: Str) -> Bool {
  not words.is_empty() and unicode.name_key(words) == unicode.name_key(@words)
}

// Returns how many mentions it would apply to, beside the entries that she already has. The one
// that she answered is never among them.
pub fn Proposal.count_uses(
  self,
  lines: [Line],
  scans: [Scan],
  decisions: Map<Line, Decisions>,
  setup: Setup,
  signs: Signs,
) -> Int {
  require scans.size == lines.size

  var taught = copy setup
  @add_to(edit taught)
  uses = sheets.uses_of_entries(lines, scans, decisions, taught, Glossary(taught, signs))
  uses.get(taught.last_id)?.size else 0
}
