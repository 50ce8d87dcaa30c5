// Puts the new words in a line.
import ./glossary { Ruling }
import ./grammar { Case }
import ./pieces { Piece }
import ./readings { Meaning, Reading, Role, Wording, agreed_wording }

// A mention on one platform. `open` has those of its readings that the localizer hasn't ruled out,
// by her own answer or by the entries in `ruling`.
pub data Slot {
  verb_at: Int?,
  all: List<Reading>,
  open: List<Reading>,
  is_answered: Bool,
  ruling: Ruling? = none,
}

// One wording to offer the localizer, with every meaning that leads to it.
pub data Choice { wording: Wording, meanings: List<Meaning> }

// Whether a slot has every reading that her answer leaves open, and none that she didn't mean.
pub spec fn Slot.follows(self, all: [Reading], answer: [Meaning], found: Str) -> Bool {
  is_ordinary = answer == [Meaning.ordinary_word]
  fits = is_ordinary or any reading in all { answer.has(reading.meaning) }
  keeps = every reading in all {
    @open.has(reading) == (answer.has(reading.meaning) or not fits)
  }

  adds_none = every reading in @open {
    all.has(reading) or (is_ordinary and reading == readings.as_ordinary_word(found))
  }

  @all == all and keeps and adds_none
}

// An answer is about what the old text means, so it holds on every platform. One that no longer
// fits any reading, as after its action was removed, counts for nothing.
pub fn Slot.new(verb_at: Int?, all: [Reading], answer: [Meaning], found: Str) -> Slot {
  claim result.verb_at == verb_at

  // Only her answer rules a reading out.
  claim result.follows(all, answer, found)
  claim if answer.is_empty() { result.open == all and not result.is_answered }
  claim if result.is_answered {
    every reading in result.open { answer.has(reading.meaning) }
  } else {
    result.open == all
  }

  var open = all.filter(reading => answer.has(reading.meaning))
  if open.is_empty() and answer == [Meaning.ordinary_word] {
    open.push(readings.as_ordinary_word(found))
  }

  if open.is_empty() { return Slot { verb_at, all, open: all, is_answered: false } }
  Slot { verb_at, all, open, is_answered: true }
}

// Whether a slot has just the readings that a ruling leaves open.
pub spec fn Slot.obeys(self, all: [Reading], ruling: Ruling, found: Str) -> Bool {
  is_as_ruled = match ruling.verdict {
    :ordinary => @open == [readings.as_ordinary_word(found)]
    :in_case(form) => (every reading in @open { all.has(reading) }) and every reading in all {
      is_ruled_out = reading.meaning is :button(role)
        and role.form != form
        and role.form.is_case()
        and any other in all { other.meaning == :button(Role { ..role, form }) }
      @open.has(reading) == not is_ruled_out
    }
  }

  @all == all and is_as_ruled
}

pub fn Slot.ruled(verb_at: Int?, all: [Reading], ruling: Ruling, found: Str) -> Slot {
  claim result.verb_at == verb_at and result.obeys(all, ruling, found)

  // A lead-in never makes a reading up, takes a name for no button, or chooses between actions.
  claim if ruling.verdict is :in_case(_) {
    (every reading in result.open { all.has(reading) }) and every reading in all {
      if reading.meaning is :button(role) {
        any kept in result.open {
          kept.meaning is :button(other)
            and other.old_control == role.old_control
            and other.action == role.action
        }
      }
    }
  }

  open: List<Reading> = match ruling.verdict {
    :ordinary => [readings.as_ordinary_word(found)]
    :in_case(form) => all.filter(reading => not is_other_case(reading, form, all))
  }

  Slot { verb_at, all, open, is_answered: false, ruling }
}

// Two controls may share a spelling. One that can't be in this case keeps all of its own, or the
// lead-in would choose between their actions.
fn is_other_case(reading: Reading, form: Case, all: [Reading]) -> Bool {
  :button(role) = reading.meaning else return false
  role.form != form
    and role.form.is_case()
    and all.any(other => other.meaning == :button(Role { ..role, form }))
}

pub fn Slot.wording(self) -> Wording? { agreed_wording(@open) }

pub fn Slot.roles(self) -> List<Role> {
  claim every reading in @open {
    if reading.meaning is :button(role) { result.has(role) }
  }

  @open.filter_map(reading => if reading.meaning is :button(role) { some(role) } else { none })
}

pub fn Slot.choices(self) -> List<Choice> { choices_among(@open) }

// Returns what she could choose in place of what's open.
pub fn Slot.other_choices(self) -> List<Choice> {
  choices_among(@all.filter(reading => not @open.has(reading)))
}

pub fn Slot.button_meanings(self) -> List<Meaning> {
  @all.map(reading => reading.meaning).filter(meaning => meaning != :ordinary_word)
}

fn choices_among(offered: [Reading]) -> List<Choice> {
  var by_wording = Map<Wording, List<Meaning>>()
  for reading in offered {
    if reading.outcome is :worded(wording) {
      by_wording.get_or_insert(wording, []).push(reading.meaning)
    }
  }

  by_wording.map((wording, meanings) => Choice { wording, meanings })
}

// Returns the new text of each piece. `slots` has each mention under its piece's place.
pub fn rewrite(parts: [Piece], slots: Map<Int, Slot>) -> List<Text> {
  claim result.size == parts.size

  // A mention becomes exactly what its old text calls for, even if that's another old name.
  claim every at in 0..parts.size {
    if parts[at].kind == :name and slots.get(at) is some(slot) and slot.wording() is some(wording) {
      result[at] == wording.name
    }
  }

  // Only names and their verbs change, so a placeholder never does.
  claim every at in 0..parts.size {
    result[at] == parts[at].text
      or parts[at].kind == :name
      or (parts[at].kind == :word and any _, slot in slots { slot.verb_at == at })
  }

  // And what changes becomes just what a settled mention calls for.
  claim every at in 0..parts.size {
    if result[at] != parts[at].text {
      if parts[at].kind == :name {
        slots.get(at)?.wording()?.name == result[at]
      } else {
        any _, slot in slots { slot.verb_at == at and slot.wording()?.verb == result[at] }
      }
    }
  }

  var texts = List<Text>()
  for at, piece in parts {
    replacement: Text? = match piece.kind {
      :name => slots.get(at)?.wording()?.name
      :word => new_verb(at, slots)
      else => none
    }

    texts.push(replacement else piece.text)
  }

  texts
}

fn new_verb(at: Int, slots: Map<Int, Slot>) -> Text? {
  for _, slot in slots {
    if slot.verb_at == at { return (try slot.wording()).verb }
  }

  none
}
