// Spots the words round a name that suited the old name, and don't suit the new one: an adjective,
// a pronoun, a preposition, its verb if it's a subject, a second object, or a closing tag.
import ../agreement
import ../doubts { Doubt }
import ../grammar { Form }
import ../lexicon { Sense }
import ../mentions { Scan }
import ../pieces { Piece }
import ../readings { Role }
import ../rewriting { Slot }
import ../sentences { ends_sentence, is_conjunction, is_linking_word, words_beside }
import ../setup { Control, Platform, Setup }
import ../tags

pub fn stale_adjectives(
  scan: Scan,
  slots: Map<Int, Slot>,
  setup: Setup,
  target: Platform,
) -> List<Doubt> {
  var doubts = List<Doubt>()
  for at, slot in slots {
    for word in possible_adjectives(scan, at) {
      is_stale = any_renaming(
        scan.senses_at(at),
        slot,
        setup,
        target,
        (role, old_control, new_control) => {
          agreement.may_break_adjective(word.plain(), role.form, old_control, new_control)
        },
      )

      if is_stale { doubts.push(:stale_adjective(word.text)) }
    }
  }

  doubts
}

// Returns the words on each side of a name, unless they're known to be something else.
fn possible_adjectives(scan: Scan, name_at: Int) -> List<Piece> {
  var words = List<Piece>()
  for at in words_beside(scan.pieces, name_at) {
    // These prepositions are spelled like endings, as in "przycisk A we właściwej chwili".
    starts_phrase = at > name_at and scan.pieces[at].plain() is "we" | "na"
    if not starts_phrase and scan.verb_at(at) is none { words.push(scan.pieces[at]) }
  }

  words
}

pub fn stale_pronouns(
  scan: Scan,
  slots: Map<Int, Slot>,
  setup: Setup,
  target: Platform,
) -> List<Doubt> {
  var doubts = List<Doubt>()
  for name_at, slot in slots {
    // Most prompts have no verb after the name, and so need no search.
    if scan.verbs.all(verb => verb.at < name_at) { continue }
    for at in name_at + 1..scan.pieces.size {
      if ends_sentence(scan.pieces, at) { break }
      piece = scan.pieces[at]
      if piece.kind != :word or not agreement.is_pronoun(piece.plain()) { continue }
      cases = cases_as_object(scan, at)
      is_stale = any_renaming(
        scan.senses_at(name_at),
        slot,
        setup,
        target,
        (_, old_control, new_control) => {
          cases.any(
            form => agreement.may_break_pronoun(piece.plain(), form, old_control, new_control)
          )
        },
      )

      doubt = Doubt.stale_pronoun(piece.text)
      if is_stale and not doubts.has(doubt) { doubts.push(doubt) }
    }
  }

  doubts
}

// Returns each case that a listed verb right beside a word may call for.
fn cases_as_object(scan: Scan, at: Int) -> List<Form> {
  var cases = List<Form>()
  for beside in words_beside(scan.pieces, at) {
    verb = scan.verb_at(beside) else continue
    for sense in verb.senses {
      for is_negated in verb.negations {
        cases.push(grammar.object_case(sense.takes, sense.form, is_negated))
      }
    }
  }

  cases
}

// A word beside a name is quoted once for it, as the first of these that it may be: a preposition,
// a subject's verb, or a second object.
pub fn other_misfits(
  scan: Scan,
  slots: Map<Int, Slot>,
  setup: Setup,
  target: Platform,
) -> List<Doubt> {
  var found = List<Doubt>()
  for name_at, slot in slots {
    senses = scan.senses_at(name_at)
    for at in words_beside(scan.pieces, name_at) {
      word = scan.pieces[at]
      if at < name_at and is_stale_preposition(word, slot) {
        found.push(:stale_preposition(word.text))
      } else if may_be_stale_verb(word, senses, slot, setup, target) {
        found.push(:stale_number(word.text))
      } else if at > name_at
          and becomes_object(senses, slot, setup, target)
          and may_be_object(scan, at) {
        found.push(:second_object(word.text))
      }
    }

    if slot.wording() is some(wording) and becomes_tag(scan.pieces, name_at, wording.name) {
      found.push(:new_tag(wording.name))
    }
  }

  found
}

fn becomes_tag(parts: [Piece], at: Int, new_name: Str) -> Bool {
  if parts[..at].last()?.text != "[" or parts.get(at + 1)?.text != "]" { return false }
  later = parts[at..].filter(piece => piece.kind == :placeholder).map(piece => piece.text)
  tags.is_closed_exactly("[{new_name}]", later)
}

// It's "z przycisku", but "ze spacji". A symbol or a picture isn't said as it's spelled, so it
// isn't checked.
fn is_stale_preposition(word: Piece, slot: Slot) -> Bool {
  preposition = word.plain()
  starts: List<Text> = match preposition {
    "z" | "ze" => ["sz", "rz", "s", "z", "ś", "ź", "ż", "ws", "wz"]
    "w" | "we" => ["w", "f"]
    else => return false
  }

  if slot.roles().all(role => not role.form.is_case()) { return false }
  name = pieces.plain(slot.wording()?.name else return false)
  starts_cluster(name, starts) != preposition.ends_with("e")
}

// Whether a name has one of these starts, and then another consonant.
fn starts_cluster(name: Str, starts: [Text]) -> Bool {
  start = starts.first_where(letters => name.starts_with(letters)) else return false
  next = name[start.size..].first_chars(1)
  not "aąeęioóuy ".contains(next)
}

// "Lewa gałka służy" can't become "klawisze WASD służy". The page doesn't know the game's verbs, so
// nearly any word may be one.
fn may_be_stale_verb(
  word: Piece,
  senses: [Sense],
  slot: Slot,
  setup: Setup,
  target: Platform,
) -> Bool {
  any_renaming(senses, slot, setup, target, (role, old_control, new_control) => {
    role.form == :nominative
      and agreement.changes_number(old_control, new_control)
      and not is_conjunction(word)
      and word.plain() is not "to" | "oto"
      and not agreement.may_break_adjective(word.plain(), role.form, old_control, new_control)
  })
}

fn may_be_object(scan: Scan, at: Int) -> Bool {
  word = scan.pieces[at]
  not is_conjunction(word) and not is_linking_word(word) and scan.verb_at(at) is none
}

// In "kliknij lewym przyciskiem myszy wroga", the name only says what to click with. "Naciśnij"
// takes it as its object, and then has no room for the enemy.
fn becomes_object(senses: [Sense], slot: Slot, setup: Setup, target: Platform) -> Bool {
  any_renaming(senses, slot, setup, target, (role, old_control, new_control) => {
    gesture = role.governor?.gesture else return false
    role.form is :instrumental | :symbol | :picture
      and setup.verb_for(old_control, gesture)?.takes == :instrumental
      and setup.verb_for(new_control, gesture)?.takes != :instrumental
  })
}

// Tests the role, the old control and the new one, of each reading that's still open. The old
// control goes by the name that was found, since that's what the line's other words agree with.
fn any_renaming(
  senses: [Sense],
  slot: Slot,
  setup: Setup,
  target: Platform,
  passes: fn(Role, Control, Control) -> Bool,
) -> Bool {
  slot.roles().any(role => {
    old_control = setup.source.control(role.old_control) else return false
    new_control = target.control_for(role.action else return false) else return false
    senses.any(sense => {
      if sense.control != role.old_control or sense.form != role.form { return false }
      other_name = sense.other_name else return passes(role, old_control, new_control)
      passes(role, old_control.under_name(other_name), new_control)
    })
  })
}
