// What the localizer is promised about each ported line. Only claims use these, and none is built.
import ./mentions { Mention, Scan }
import ./porting { Decisions }
import ./readings
import ./rewriting { Slot }
import ./setup { Platform, Setup }

// Each mention has its slot, and there are no others.
pub spec fn has_every_reading(
  slots: Map<Int, Slot>,
  line_id: Str,
  scan: Scan,
  decisions: Decisions,
  setup: Setup,
  target: Platform,
) -> Bool {
  has_each = every mention in scan.mentions {
    slots.get(mention.at) is some(slot)
      and is_slot_of(
        slot,
        mention,
        readings.read_all(mention, scan.pieces, line_id, setup, target),
        scan,
        decisions,
      )
  }

  has_each and every at, _ in slots {
    any mention in scan.mentions { mention.at == at }
  }
}

// A slot follows her answer about its own mention.
spec fn is_slot_of(
  slot: Slot,
  mention: Mention,
  all: [readings.Reading],
  scan: Scan,
  decisions: Decisions,
) -> Bool {
  answer = decisions.answers.get(scan.offset_of(mention.at)) else []
  slot.verb_at == mention.verb?.at and slot.follows(all, answer, scan.pieces[mention.at].text)
}
