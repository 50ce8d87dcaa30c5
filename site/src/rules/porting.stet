// Ports one line to one platform, and decides whether it's ready or has to wait.
import json { Json }
import ./clashes { Clash }
import ./doubts { Doubt, loose_verbs, missed_buttons }
import ./lexicon { Lexicon }
import ./mentions { Scan }
import ./pieces { placeholders_in }
import ./readings { Gap, Meaning }
import ./rewriting { Slot }
import ./setup { Platform, Setup }

pub data Line { id: Text, text: Text }

// What the localizer has decided about a line. An answer is kept under its mention's offset in the
// text, which doesn't move when the vocabulary changes.
pub data Decisions { answers: Map<Int, List<Meaning>> = Map() }

pub Line is Json
pub Decisions is Json

// `draft` has the new text of each piece, and `final` is none while the line waits.
pub data Ported {
  slots: Map<Int, Slot>,
  draft: List<Text>,
  clash: Clash?,
  doubts: List<Doubt>,
  final: Text?,
}

pub fn port_line(
  line: Line,
  scan: Scan,
  decisions: Decisions,
  setup: Setup,
  target: Platform,
  lexicon: Lexicon,
) -> Ported {
  // A finished line has the placeholders of the old one, byte for byte and in order.
  claim if result.final is some(text) {
    placeholders_in(text, lexicon.symbols) == placeholders_in(line.text, lexicon.symbols)
  }

  // If a mention could still call for two different things, the line waits.
  claim every _, slot in result.slots {
    every one in slot.open {
      every other in slot.open { one.outcome == other.outcome or result.final is none }
    }
  }

  // So does a line in which two buttons have become one.
  claim if clashes.has_clash(result.slots, target) { result.final is none }

  slots = read_slots(line.id, scan, decisions, setup, target)
  draft = rewriting.rewrite(scan.pieces, slots)
  text = draft.join("")
  clash = clashes.in_line(slots, target)
  doubtful =
    missed_buttons(scan.pieces, lexicon) + loose_verbs(scan, slots, draft, line.id, setup, target)
  is_ready = clash is none
    and doubtful.is_empty()
    and slots.all((_, slot) => slot.wording() is not none)
    and keeps_placeholders(text, line.text, lexicon.symbols)
  Ported { slots, draft, clash, doubts: doubtful, final: if is_ready { text } else { none } }
}

fn read_slots(
  line_id: Str,
  scan: Scan,
  decisions: Decisions,
  setup: Setup,
  target: Platform,
) -> Map<Int, Slot> {
  var slots = Map<Int, Slot>()
  for mention in scan.mentions {
    all = readings.read_all(mention, scan.pieces, line_id, setup, target)
    answer = decisions.answers.get(scan.offset_of(mention.at)) else []
    slots[mention.at] = Slot(mention.verb?.at, all, answer, scan.pieces[mention.at].text)
  }

  slots
}

pub fn keeps_placeholders(text: Str, old_text: Str, symbols: [Text]) -> Bool {
  text == old_text or placeholders_in(text, symbols) == placeholders_in(old_text, symbols)
}

pub fn Ported.gaps(self) -> List<Gap> {
  var gaps = List<Gap>()
  for _, slot in @slots {
    for reading in slot.open {
      if reading.outcome is :lacking(gap) and not gaps.has(gap) { gaps.push(gap) }
    }
  }

  gaps
}
