// Ports one line to one platform, and decides whether it's ready or has to wait.
import json { Json }
import ./clashes { Clash }
import ./doubts { Doubt }
import ./lexicon { Lexicon }
import ./mentions { Scan }
import ./pieces { Signs, placeholders_in }
import ./placeholders { variables_in }
import ./promises
import ./readings { Gap, Meaning, Reading }
import ./rewriting { Slot }
import ./setup { Id, Platform, Setup }

pub data Line { id: Text, text: Text }

// Where a mention starts in its line. Unlike its place among the pieces, that doesn't move when the
// vocabulary changes.
pub type Offset = Int

// Text that the localizer wrote or approved. `basis` is what each mention could mean and called for
// at the time, so that her text doesn't outlive the mapping that it was written for.
pub data Approval { text: Text, basis: Map<Offset, List<Reading>> }

// What the localizer has decided about a line. An approval is for one platform.
pub data Decisions {
  answers: Map<Offset, List<Meaning>> = Map(),
  approvals: Map<Id, Approval> = Map(),
}

pub Line is Json
pub Approval is Json
pub Decisions is Json

// `draft` has the new text of each piece, and `final` is none while the line waits.
pub data Ported {
  slots: Map<Int, Slot>,
  draft: List<Text>,
  clash: Clash?,
  doubts: List<Doubt>,
  is_approved: Bool,
  final: Text?,
}

pub table Status | label: Str {
  clash          | "Shared button"
  question       | "Needs a choice"
  gap            | "Not mapped"
  doubt          | "Needs a look"
  approved       | "Approved"
  rewritten      | "Rewritten"
  unchanged      | "Unchanged"
}

pub fn port_line(
  line: Line,
  scan: Scan,
  decisions: Decisions,
  setup: Setup,
  target: Platform,
  lexicon: Lexicon,
) -> Ported {
  // A finished line has the placeholders of the old one, byte for byte and in order, whoever wrote
  // it.
  claim if result.final is some(text) {
    placeholders_in(text, lexicon.signs) == placeholders_in(line.text, lexicon.signs)
  }

  // Her lists say which tags are pictures, but have no say in its variables.
  claim if result.final is some(text) { variables_in(text) == variables_in(line.text) }

  // No mention that was found is passed over, nor any reading that her answer, or else her entries,
  // leave open.
  claim promises.has_every_reading(result.slots, line.id, scan, decisions, setup, target, lexicon)

  // If a mention could still call for two different things, the line waits for the localizer.
  spec is_left_to_her = result.final is none or result.is_approved
  claim every _, slot in result.slots {
    every one in slot.open {
      every other in slot.open { one.outcome == other.outcome or is_left_to_her }
    }
  }

  claim is_left_to_her or promises.has_only_clear_names(result, scan)

  // Nor is it finished without her with a picture that isn't its action's new one.
  claim is_left_to_her or promises.has_right_pictures(result, target)

  // A line also waits if two buttons have become one.
  claim is_left_to_her or promises.keeps_buttons_apart(result.slots, target)
  claim if clashes.has_clash(result.slots, target) { is_left_to_her }

  // And so does a line with any doubt. Those of the old line hold it back on every platform.
  claim is_left_to_her or (result.doubts.is_empty() and scan.doubts.is_empty())

  // Its doubts are all that the checks find, and no more.
  claim result.doubts == promises.doubts_about(result, line.id, scan, setup, target, lexicon.signs)

  // Those rules give way to her approval, but not once it has lapsed.
  claim promises.heeds_approval(result, scan, decisions.approvals.get(target.id))

  // A line doesn't wait for any other reason.
  claim result.final is not none
    or promises.has_reason_to_wait(
      result,
      line,
      decisions.approvals.get(target.id),
      target,
      lexicon.signs,
    )

  // A doubt changes no words: with or without one, the draft is the same pass over the old pieces.
  claim result.draft == rewriting.rewrite(scan.pieces, result.slots)

  // A finished line is either her own text, or one pass over the old pieces.
  claim if result.final is some(text) {
    if result.is_approved {
      decisions.approvals.get(target.id)?.text == text
    } else {
      text == rewriting.rewrite(scan.pieces, result.slots).join("")
    }
  }

  slots = read_slots(line.id, scan, decisions, setup, target, lexicon)
  draft = rewriting.rewrite(scan.pieces, slots)
  clash = clashes.in_line(slots, target)
  doubtful = doubts.on_platform(scan, slots, draft, line.id, setup, target, lexicon.signs)
  is_clear =
    clash is none and doubtful.is_empty() and slots.all((_, slot) => slot.wording() is not none)

  var final: Text? = none, is_approved = false
  if decisions.approvals.get(target.id) is some(approval) {
    // If it has lapsed, the line waits, so that her wording isn't dropped without her knowing.
    is_approved = approval.covers(scan, slots)
    if is_approved { final = approval.text }
  } else if is_clear {
    final = draft.join("")
  }

  if final is some(text) and not keeps_placeholders(text, line.text, lexicon.signs) { final = none }

  Ported { slots, draft, clash, doubts: doubtful, is_approved, final }
}

pub fn Approval.new(text: Str, scan: Scan, slots: Map<Int, Slot>) -> Approval {
  // It records just what was open, so that nothing else can pass for what she saw.
  claim result.text == text
  claim every at, _ in slots { result.basis.has(scan.offset_of(at)) }
  claim every offset, known in result.basis {
    any at, slot in slots { scan.offset_of(at) == offset and known == slot.open }
  }

  var basis = Map<Offset, List<Reading>>()
  for at, slot in slots { basis[scan.offset_of(at)] = slot.open }
  Approval { text, basis }
}

// A later answer or entry may narrow what the line could mean, but any other change needs a fresh
// look. That includes a reading that has gone, since it may be the very one that she wrote for.
fn Approval.covers(self, scan: Scan, slots: Map<Int, Slot>) -> Bool {
  claim result == promises.is_current(self, scan, slots)

  if @basis.size != slots.size { return false }
  slots.all((at, slot) => {
    known = @basis.get(scan.offset_of(at)) else return false
    slot.open.all(reading => known.has(reading))
      and known.all(reading => slot.all.has(reading) or slot.open.has(reading))
  })
}

fn read_slots(
  line_id: Str,
  scan: Scan,
  decisions: Decisions,
  setup: Setup,
  target: Platform,
  lexicon: Lexicon,
) -> Map<Int, Slot> {
  claim promises.has_every_reading(result, line_id, scan, decisions, setup, target, lexicon)

  var slots = Map<Int, Slot>()
  for mention in scan.mentions {
    all = readings.read_all(mention, scan.pieces, line_id, setup, target)
    answer = decisions.answers.get(scan.offset_of(mention.at)) else []
    found = scan.pieces[mention.at].text
    slots[mention.at] = if lexicon.glossary.ruling(mention, scan, line_id, answer, setup)
        is some(ruling) {
      Slot.ruled(mention.verb?.at, all, ruling, found)
    } else {
      Slot(mention.verb?.at, all, answer, found)
    }
  }

  slots
}

pub fn keeps_placeholders(text: Str, old_text: Str, signs: Signs) -> Bool {
  if text == old_text { return true }
  placeholders_in(text, signs) == placeholders_in(old_text, signs)
    and variables_in(text) == variables_in(old_text)
}

pub fn Ported.gaps(self) -> List<Gap> {
  var gaps = List<Gap>()
  for _, slot in @slots {
    for reading in slot.open {
      if reading.outcome is :lacking(gap) and not gaps.has(gap) { gaps.push(gap) }
    }
  }

  gaps
}

pub fn Ported.status(self, line: Line) -> Status {
  // A line's badge says that it's ready just if it is.
  claim (result is :approved | :rewritten | :unchanged) == (@final is not none)

  if @final is some(text) {
    return if @is_approved {
      :approved
    } else if text == line.text {
      :unchanged
    } else {
      :rewritten
    }
  }

  if not @gaps().is_empty() { return :gap }
  if @clash is not none { return :clash }
  if @slots.any((_, slot) => slot.wording() is none) { :question } else { :doubt }
}
