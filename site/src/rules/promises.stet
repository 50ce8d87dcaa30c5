// What the localizer is promised about each ported line. Only claims use these, and none is built.
import ./clashes
import ./doubts { Doubt }
import ./mentions { Mention, Scan }
import ./pieces { placeholders_in }
import ./porting { Approval, Decisions, Line, Ported }
import ./readings
import ./rewriting { Slot }
import ./setup { Platform, Setup }

// Each mention has its slot, and there are no others.
pub spec fn has_every_reading(
  slots: Map<Int, Slot>,
  line_id: Str,
  scan: Scan,
  decisions: Decisions,
  setup: Setup,
  target: Platform,
) -> Bool {
  has_each = every mention in scan.mentions {
    slots.get(mention.at) is some(slot)
      and is_slot_of(
        slot,
        mention,
        readings.read_all(mention, scan.pieces, line_id, setup, target),
        scan,
        decisions,
      )
  }

  has_each and every at, _ in slots {
    any mention in scan.mentions { mention.at == at }
  }
}

// A slot follows her answer about its own mention.
spec fn is_slot_of(
  slot: Slot,
  mention: Mention,
  all: [readings.Reading],
  scan: Scan,
  decisions: Decisions,
) -> Bool {
  answer = decisions.answers.get(scan.offset_of(mention.at)) else []
  slot.verb_at == mention.verb?.at and slot.follows(all, answer, scan.pieces[mention.at].text)
}

// A line is approved just while its approval is current. After that it waits, even if it's clear.
pub spec fn heeds_approval(ported: Ported, scan: Scan, approval: Approval?) -> Bool {
  given = approval else return not ported.is_approved
  if is_current(given, scan, ported.slots) {
    ported.is_approved and (ported.final is none or ported.final == given.text)
  } else {
    not ported.is_approved and ported.final is none
  }
}

// No mention has come or gone since she approved, each open reading is one that she saw, and each
// that she saw is still there, though her answer may have closed it.
pub spec fn is_current(approval: Approval, scan: Scan, slots: Map<Int, Slot>) -> Bool {
  approval.basis.size == slots.size and every at, slot in slots {
    approval.basis.get(scan.offset_of(at)) is some(seen)
      and (every reading in slot.open { seen.has(reading) })
      and every reading in seen { slot.open.has(reading) or slot.all.has(reading) }
  }
}

// All that the checks find, in the old line and in the new one.
pub spec fn doubts_about(
  ported: Ported,
  line_id: Str,
  scan: Scan,
  setup: Setup,
  target: Platform,
) -> [Doubt] {
  scan.doubts
    + doubts.loose_verbs(scan, ported.slots, ported.draft, line_id, setup, target)
    + doubts.stale_adjectives(scan, ported.slots, setup, target)
    + doubts.stale_pronouns(scan, ported.slots, setup, target)
}

pub spec fn has_reason_to_wait(
  ported: Ported,
  line: Line,
  approval: Approval?,
  target: Platform,
  symbols: [Text],
) -> Bool {
  wanted = placeholders_in(line.text, symbols)
  if approval is some(given) {
    return not ported.is_approved or placeholders_in(given.text, symbols) != wanted
  }

  clashes.has_clash(ported.slots, target)
    or not ported.doubts.is_empty()
    or (any _, slot in ported.slots { slot.wording() is none })
    or placeholders_in(ported.draft.join(""), symbols) != wanted
}
