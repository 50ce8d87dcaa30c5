// Lists everything that a mention could mean, and what each meaning calls for on a new platform.
import json { Json }
import ./capitals
import ./grammar { Form, Gesture, VerbForm }
import ./lexicon { Sense }
import ./mentions { Mention }
import ./pieces { Piece }
import ./promises
import ./setup { Control, Id, Platform, Setup }

// The verb whose object a mention is. `gesture` is none if that isn't one of the old control's
// verbs.
pub data Governor { gesture: Gesture?, form: VerbForm, is_negated: Bool }

pub data Role { old_control: Id, action: Id?, form: Form, governor: Governor? = none }

pub type Meaning = ordinary_word | button(Role)

// What to write in place of a name, and of its verb if that changes too.
pub data Wording { name: Text, verb: Text? = none }

// What the localizer has yet to supply.
pub type Gap =
  | no_action(old_control: Id)
  | no_control(action: Id)
  | no_form(control: Id, form: Form)
  | no_verb(control: Id, gesture: Gesture)
  | no_verb_form(verb: Id, form: VerbForm)

pub type Outcome = worded(Wording) | lacking(Gap)

pub data Reading { meaning: Meaning, outcome: Outcome }

pub Governor is Json
pub Role is Json
pub Meaning is Json
pub Wording is Json
pub Gap is Json
pub Outcome is Json
pub Reading is Json

// Returns the wording that all the readings call for. If they differ, it's for a person to choose.
pub fn agreed_wording(readings: [Reading]) -> Wording? {
  claim if result is some(wording) {
    readings.size > 0 and every reading in readings { reading.outcome == :worded(wording) }
  }

  // Nobody is asked when there's nothing to choose between.
  claim if readings.size > 0
      and readings[0].outcome is :worded(_)
      and every reading in readings { reading.outcome == readings[0].outcome } {
    result is not none
  }

  first = try readings.first()
  :worded(wording) = first.outcome else return none
  if readings.all(reading => reading.outcome == first.outcome) { wording } else { none }
}

pub fn read_all(
  mention: Mention,
  parts: [Piece],
  line_id: Str,
  setup: Setup,
  target: Platform,
) -> List<Reading> {
  // Each sense is read in each of its roles.
  spec has_governor = any sense in mention.senses { governors(mention, sense, setup).size > 0 }
  claim every sense in mention.senses {
    every role in roles_of(mention, sense, has_governor, line_id, setup) {
      any reading in result { reading.meaning == :button(role) }
    }
  }

  // A lone letter, say, may also be no button at all.
  claim if mention.may_be_ordinary { result.has(as_ordinary_word(parts[mention.at].text)) }

  claim every reading in result { promises.calls_for_its_picture(reading, target) }

  is_governed = is_object(mention, setup)

  var readings = List<Reading>()
  for at, sense in mention.senses {
    invariant every reading in readings { promises.calls_for_its_picture(reading, target) }
    invariant every earlier in mention.senses[..at] {
      every role in roles_of(mention, earlier, is_governed, line_id, setup) {
        any reading in readings { reading.meaning == :button(role) }
      }
    }

    for role in roles_of(mention, sense, is_governed, line_id, setup) {
      readings.push(read_as(role, mention, sense, parts, setup, target))
    }
  }

  if mention.may_be_ordinary { readings.push(as_ordinary_word(parts[mention.at].text)) }
  readings
}

// A verb rules out the cases that it doesn't take. If it takes none of them, as in "naciśnij
// przyciskiem A ikonę", the name isn't its object.
pub fn is_object(mention: Mention, setup: Setup) -> Bool {
  mention.senses.any(sense => not governors(mention, sense, setup).is_empty())
}

fn roles_of(
  mention: Mention,
  sense: Sense,
  is_governed: Bool,
  line_id: Str,
  setup: Setup,
) -> List<Role> {
  claim every role in result { role.form == sense.form }

  // There's one for each action, and each way in which the verb could call for this sense.
  claim every action in or_none(setup.actions_of(sense.control, line_id)) {
    plain = Role { old_control: sense.control, action, form: sense.form }
    if is_governed {
      every governor in governors(mention, sense, setup) { result.has(Role { ..plain, governor }) }
    } else {
      result.has(plain)
    }
  }

  possible: List<Governor?> = if is_governed {
    governors(mention, sense, setup).map(found => some(found))
  } else {
    [none]
  }

  or_none(setup.actions_of(sense.control, line_id))
    .flat_map(action => possible.map(governor => Role {
      old_control: sense.control,
      action,
      form: sense.form,
      governor,
    }))
}

fn read_as(
  role: Role,
  mention: Mention,
  sense: Sense,
  parts: [Piece],
  setup: Setup,
  target: Platform,
) -> Reading {
  claim result.meaning == :button(role)
  claim role.form != sense.form or promises.calls_for_its_picture(result, target)

  outcome = Outcome.worded(
    fit_to_line(word(role, setup, target), mention, sense, parts)
  ) catch gap {
    Outcome.lacking(gap)
  }

  Reading { meaning: :button(role), outcome }
}

pub fn as_ordinary_word(found: Str) -> Reading {
  Reading { meaning: :ordinary_word, outcome: :worded(Wording { name: found }) }
}

// Returns each way in which the verb before a mention could call for this sense of it.
fn governors(mention: Mention, sense: Sense, setup: Setup) -> List<Governor> {
  claim mention.verb is not none or result.is_empty()

  verb = mention.verb else return []
  control = setup.source.control(sense.control) else return []
  var found = List<Governor>()
  for used in verb.senses {
    gestures = Gesture.all.filter(gesture => control.verbs.get(gesture) == used.verb)
    for is_negated in verb.negations {
      if not grammar.can_be_object(sense.form, used.takes, used.form, is_negated) { continue }
      for gesture in or_none(gestures) {
        found.push(Governor { gesture, form: used.form, is_negated })
      }
    }
  }

  found
}

fn or_none<T: Copy + Owned>(items: [T]) -> List<T?> {
  claim result.size == max(items.size, 1)
  claim every at, item in items { identical(result[at], some(item)) }

  if items.is_empty() { [none] } else { items.map(item => some(item)) }
}

// Words a role for the new platform, or fails with the Gap that prevents it. A new verb brings its
// own case, so "wychyl prawą gałkę" becomes "porusz myszą".
fn word(role: Role, setup: Setup, target: Platform) -> Wording {
  // The new name is a form that she gave to the action's new control, and only a verb changes its
  // case.
  claim if succeeds {
    role.action is some(meant) and target.control_for(meant) is some(bound) and any form: Form {
      bound.forms.get(form) == result.name and (form == role.form or role.governor is not none)
    }
  }

  action = role.action else fail Gap.no_action(role.old_control)
  control = target.control_for(action) else fail Gap.no_control(action)
  if role.governor is some(governor) and governor.gesture is some(gesture) {
    verb = setup.verb_for(control, gesture) else fail Gap.no_verb(control.id, gesture)
    verb_word = verb.forms.get(governor.form) else fail Gap.no_verb_form(verb.id, governor.form)
    form = if role.form.is_case() {
      grammar.object_case(verb.takes, governor.form, governor.is_negated)
    } else {
      role.form
    }

    return Wording { name: form_of(control, form), verb: verb_word }
  }

  Wording { name: form_of(control, role.form) }
}

fn form_of(control: Control, form: Form) -> Text {
  control.usable_form(form) else fail Gap.no_form(control.id, form)
}

// Gives the new words the capitals of the old ones.
fn fit_to_line(wording: Wording, mention: Mention, sense: Sense, parts: [Piece]) -> Wording {
  var fitted = Wording { name: wording.name }
  if sense.form.is_case() {
    fitted.name = capitals.imitate(
      wording.name,
      parts[mention.at].text,
      sense.spelling,
      mention.starts_sentence,
    )
  }

  if wording.verb is some(new_verb) and mention.verb is some(verb) {
    old_verb = parts[verb.at]
    if old_verb.plain() != pieces.plain(new_verb) {
      fitted.verb = capitals.imitate(pieces.plain(new_verb), old_verb.text, old_verb.plain(), false)
    }
  }

  fitted
}
