// What the localizer is promised about each ported line. Only claims use these.
import ./checks/listed_pictures
import ./checks/loose_verbs
import ./checks/near_misses
import ./checks/neighbors
import ./checks/sticks
import ./clashes
import ./doubts { Doubt }
import ./lexicon { Lexicon }
import ./mentions { FoundVerb, Mention, Scan }
import ./pieces { Piece, Signs, placeholders_in }
import ./placeholders { variables_in }
import ./porting { Approval, Decisions, Line, Ported }
import ./readings { Meaning, Reading, Role }
import ./rewriting { Slot }
import ./setup { Platform, Setup }

// Each mention has its slot, and there are no others.
pub spec fn has_every_reading(
  slots: Map<Int, Slot>,
  line_id: Str,
  scan: Scan,
  decisions: Decisions,
  setup: Setup,
  target: Platform,
  lexicon: Lexicon,
) -> Bool {
  has_each = every mention in scan.mentions {
    slots.get(mention.at) is some(slot)
      and is_slot_of(
        slot,
        mention,
        readings.read_all(mention, scan.pieces, line_id, setup, target),
        line_id,
        scan,
        decisions,
        setup,
        lexicon,
      )
  }

  has_each and every at, _ in slots {
    any mention in scan.mentions { mention.at == at }
  }
}

// A slot follows her answer about its own mention. Only if there's none may it follow an entry.
spec fn is_slot_of(
  slot: Slot,
  mention: Mention,
  all: [Reading],
  line_id: Str,
  scan: Scan,
  decisions: Decisions,
  setup: Setup,
  lexicon: Lexicon,
) -> Bool {
  answer = decisions.answers.get(scan.offset_of(mention.at)) else []
  found = scan.pieces[mention.at].text
  slot.verb_at == mention.verb?.at
    and if answer.is_empty()
        and lexicon.glossary.ruling(mention, scan, line_id, [], setup) is some(ruling) {
          slot.obeys(all, ruling, found)
        } else {
          slot.follows(all, answer, found)
        }
}

// A line is approved just while its approval is current. After that it waits, even if it's clear.
pub spec fn heeds_approval(ported: Ported, scan: Scan, approval: Approval?) -> Bool {
  given = approval else return not ported.is_approved
  if is_current(given, scan, ported.slots) {
    ported.is_approved and (ported.final is none or ported.final == given.text)
  } else {
    not ported.is_approved and ported.final is none
  }
}

// No mention has come or gone since she approved, each open reading is one that she saw, and each
// that she saw is still there, though her answer or an entry may have closed it.
pub spec fn is_current(approval: Approval, scan: Scan, slots: Map<Int, Slot>) -> Bool {
  approval.basis.size == slots.size and every at, slot in slots {
    approval.basis.get(scan.offset_of(at)) is some(seen)
      and (every reading in slot.open { seen.has(reading) })
      and every reading in seen { slot.open.has(reading) or slot.all.has(reading) }
  }
}

// These two name each check themselves, so that one that's dropped from `doubts` breaks a proof.
pub spec fn old_line_doubts(parts: [Piece], verbs: [FoundVerb], lexicon: Lexicon) -> [Doubt] {
  listed_pictures.buried(parts, lexicon.signs)
    + near_misses.find(parts, lexicon)
    + sticks.find_pressed(parts, verbs, lexicon)
}

// All that the checks find, in the old line and in the new one.
pub spec fn doubts_about(
  ported: Ported,
  line_id: Str,
  scan: Scan,
  setup: Setup,
  target: Platform,
  signs: Signs,
) -> [Doubt] {
  scan.doubts
    + loose_verbs.find(scan, ported.slots, ported.draft, line_id, setup, target)
    + neighbors.stale_adjectives(scan, ported.slots, setup, target)
    + neighbors.stale_pronouns(scan, ported.slots, setup, target)
    + neighbors.other_misfits(scan, ported.slots, setup, target)
    + listed_pictures.misread(scan.pieces, ported.draft, signs)
}

pub spec fn has_reason_to_wait(
  ported: Ported,
  line: Line,
  approval: Approval?,
  target: Platform,
  signs: Signs,
) -> Bool {
  if approval is some(given) {
    return not ported.is_approved or changes_a_placeholder(given.text, line.text, signs)
  }

  clashes.has_clash(ported.slots, target)
    or not ported.doubts.is_empty()
    or (any _, slot in ported.slots { slot.wording() is none })
    or changes_a_placeholder(draft_text(ported), line.text, signs)
}

spec fn changes_a_placeholder(text: Str, old_text: Str, signs: Signs) -> Bool {
  placeholders_in(text, signs) != placeholders_in(old_text, signs)
    or variables_in(text) != variables_in(old_text)
}

// This isn't a spec function, since what those join has no limit, and can't be passed to code.
fn draft_text(ported: Ported) -> Text { ported.draft.join("") }

// Each name has a reading, and has become what every open reading of it calls for.
pub spec fn has_only_clear_names(ported: Ported, scan: Scan) -> Bool {
  every at, piece in scan.pieces {
    if piece.kind == :name {
      ported.slots.get(at) is some(slot) and slot.open.size > 0 and every reading in slot.open {
        reading.outcome == slot.open[0].outcome
          and reading.outcome is :worded(wording)
          and ported.draft.get(at) == wording.name
      }
    }
  }
}

// A picture calls for just the one that she gave to its action's new control.
pub spec fn calls_for_its_picture(reading: Reading, target: Platform) -> Bool {
  :button(role) = reading.meaning else return true
  :worded(wording) = reading.outcome else return true
  role.form != :picture or is_picture_of(wording.name, role, target)
}

spec fn is_picture_of(text: Str, role: Role, target: Platform) -> Bool {
  role.action is some(meant) and target.control_for(meant)?.forms.get(:picture) == text
}

// Each mention that may still be a picture has become the picture of its action's new control.
pub spec fn has_right_pictures(ported: Ported, target: Platform) -> Bool {
  every at, slot in ported.slots {
    every reading in slot.open {
      if reading.meaning is :button(role) and role.form == :picture {
        ported.draft.get(at) is some(text) and is_picture_of(text, role, target)
      }
    }
  }
}

// No two mentions that could be of different old controls have come to be of one new control.
pub spec fn keeps_buttons_apart(slots: Map<Int, Slot>, target: Platform) -> Bool {
  every at, slot in slots {
    every later_at, later in slots {
      every one in slot.open {
        every other in later.open {
          at >= later_at or not have_merged(one.meaning, other.meaning, target)
        }
      }
    }
  }
}

spec fn have_merged(one: Meaning, other: Meaning, target: Platform) -> Bool {
  one is :button(first)
    and other is :button(second)
    and first.old_control != second.old_control
    and first.action is some(a)
    and second.action is some(b)
    and target.control_for(a) is not none
    and target.bindings.get(a) == target.bindings.get(b)
}

pub spec fn is_one_pass(ported: Ported, scan: Scan) -> Bool {
  ported.draft == rewriting.rewrite(scan.pieces, ported.slots)
    and ported.final == ported.draft.join("")
}
