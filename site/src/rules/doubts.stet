// Spots what the rewrite may have got wrong or missed, so that a person reads the line first.
import ./agreement
import ./grammar { Form }
import ./lexicon { Sense }
import ./mentions { FoundVerb, Mention, Scan }
import ./pieces { Piece }
import ./readings { Reading, Role }
import ./rewriting { Slot }
import ./sentences { sentence_end, words_beside }
import ./setup { Control, Platform, Setup }

pub type Doubt =
  // As in "przycisk L3", if that isn't one of the old controls.
  | unknown_button(label: Text)
  // As in "gałka", which doesn't say which stick.
  | partial_name(word: Text)
  // As in "lewy + prawy spust", where "lewy" may be a second control with the same noun.
  | other_side(word: Text)
  // As in "krzyżak", if no old control is called that.
  | unlisted_control(word: Text)
  // A placeholder has a name inside it, or is a picture of a button, and can't be changed.
  | hidden_name(placeholder: Text)
  // A listed picture is a new control's and no old one's, so it stands for no known action.
  | new_picture(picture: Text)
  // A listed picture is inside a placeholder, or runs into one, and can't be changed.
  | buried_picture(picture: Text)
  // A new name or symbol reads as a picture, or a new picture runs into the text beside it.
  | misread_picture
  // A name has a line break between its words.
  | broken_name(name: Text)
  // As in "wciśnij lewą gałkę", which is another button than tilting it.
  | pressed_stick(verb: Text, name: Text)
  // A verb stands apart from a name that needs a different verb now.
  | loose_verb(verb: Text, name: Text)
  // An adjective has the old name's gender.
  | stale_adjective(word: Text)
  // So has a pronoun.
  | stale_pronoun(word: Text)
  // As in "z spacji", which has to be "ze spacji".
  | stale_preposition(word: Text)
  // A word may be the verb of a name that's plural on just one of the two platforms.
  | stale_number(word: Text)
  // A word may be the object of a verb that now takes the name as its object.
  | second_object(word: Text)
  // As in "[B][A][/B]", where a new "[B]" would take the bold text's closing tag.
  | new_tag(symbol: Text)

// Only the verb right before a name is rewritten. This tries each other verb that might go with the
// name, as in "pociągnij i przytrzymaj spust", and reports it if the draft would then be different.
pub fn loose_verbs(
  scan: Scan,
  slots: Map<Int, Slot>,
  draft: [Text],
  line_id: Str,
  setup: Setup,
  target: Platform,
) -> List<Doubt> {
  var doubts = List<Doubt>()
  for mention in scan.mentions {
    slot = slots.get(mention.at) else panic("every mention has a slot")
    if slot.wording() is none { continue }
    for verb in scan.verbs {
      if not may_reach(verb, mention, scan) { continue }
      supposed =
        readings.read_all(Mention { ..copy mention, verb }, scan.pieces, line_id, setup, target)
      old_verb = scan.pieces[verb.at].text
      if supposed.any(
        reading => is_own_verb(reading, slot)
          and not gives(reading, old_verb, draft[verb.at], draft[mention.at])
      ) {
        doubts.push(:loose_verb(old_verb, scan.pieces[mention.at].text))
      }
    }
  }

  doubts
}

fn may_reach(verb: FoundVerb, mention: Mention, scan: Scan) -> Bool {
  between = scan.pieces[min(verb.at, mention.at)..max(verb.at, mention.at)]
  if sentence_end(between, 0) < between.size { return false }

  // A verb that has an object can only share it with later names that have no verb of their own.
  has_object = scan.mentions.any(other => other.verb?.at == verb.at)
  not has_object or (mention.verb is none and verb.at < mention.at)
}

// Whether a reading has one of its control's verbs, and an action and a form that are still open.
fn is_own_verb(reading: Reading, slot: Slot) -> Bool {
  :button(role) = reading.meaning else return false
  role.governor?.gesture is not none
    and slot.roles().any(open => open.action == role.action and open.form == role.form)
}

fn gives(reading: Reading, old_verb: Str, new_verb: Str, new_name: Str) -> Bool {
  :worded(wording) = reading.outcome else return false
  wording.name == new_name and (wording.verb else old_verb) == new_verb
}

pub fn stale_adjectives(
  scan: Scan,
  slots: Map<Int, Slot>,
  setup: Setup,
  target: Platform,
) -> List<Doubt> {
  var doubts = List<Doubt>()
  for at, slot in slots {
    for word in possible_adjectives(scan, at) {
      is_stale = any_renaming(
        scan.senses_at(at),
        slot,
        setup,
        target,
        (role, old_control, new_control) => {
          agreement.may_break_adjective(word.plain(), role.form, old_control, new_control)
        },
      )

      if is_stale { doubts.push(:stale_adjective(word.text)) }
    }
  }

  doubts
}

// Returns the words on each side of a name, unless they're known to be something else.
fn possible_adjectives(scan: Scan, name_at: Int) -> List<Piece> {
  var words = List<Piece>()
  for at in words_beside(scan.pieces, name_at) {
    // These prepositions are spelled like endings, as in "przycisk A we właściwej chwili".
    starts_phrase = at > name_at and scan.pieces[at].plain() is "we" | "na"
    if not starts_phrase and scan.verbs.all(verb => verb.at != at) { words.push(scan.pieces[at]) }
  }

  words
}

pub fn stale_pronouns(
  scan: Scan,
  slots: Map<Int, Slot>,
  setup: Setup,
  target: Platform,
) -> List<Doubt> {
  var doubts = List<Doubt>()
  for name_at, slot in slots {
    // Most prompts have no verb after the name, and so need no search.
    if scan.verbs.all(verb => verb.at < name_at) { continue }
    for at in name_at + 1..sentence_end(scan.pieces, name_at + 1) {
      piece = scan.pieces[at]
      if piece.kind != :word or not agreement.is_pronoun(piece.plain()) { continue }
      cases = cases_as_object(scan, at)
      is_stale = any_renaming(
        scan.senses_at(name_at),
        slot,
        setup,
        target,
        (_, old_control, new_control) => {
          cases.any(
            form => agreement.may_break_pronoun(piece.plain(), form, old_control, new_control)
          )
        },
      )

      doubt = Doubt.stale_pronoun(piece.text)
      if is_stale and not doubts.has(doubt) { doubts.push(doubt) }
    }
  }

  doubts
}

// Returns each case that a listed verb right beside a word may call for.
fn cases_as_object(scan: Scan, at: Int) -> List<Form> {
  beside = words_beside(scan.pieces, at)
  var cases = List<Form>()
  for verb in scan.verbs {
    if not beside.has(verb.at) { continue }
    for sense in verb.senses {
      for is_negated in verb.negations {
        cases.push(grammar.object_case(sense.takes, sense.form, is_negated))
      }
    }
  }

  cases
}

// Tests the role, the old control and the new one, of each reading that's still open. The old
// control goes by the name that was found, since that's what the line's other words agree with.
pub fn any_renaming(
  senses: [Sense],
  slot: Slot,
  setup: Setup,
  target: Platform,
  passes: fn(Role, Control, Control) -> Bool,
) -> Bool {
  slot.roles().any(role => {
    old_control = setup.source.control(role.old_control) else return false
    new_control = target.control_for(role.action else return false) else return false
    senses.any(sense => {
      if sense.control != role.old_control or sense.form != role.form { return false }
      other_name = sense.other_name else return passes(role, old_control, new_control)
      passes(role, old_control.under_name(other_name), new_control)
    })
  })
}
