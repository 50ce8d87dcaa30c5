// Only the verb right before a name is rewritten. This tries each other verb that might go with the
// name, as in "pociągnij i przytrzymaj spust", and reports it if the draft would then be different.
import ../doubts { Doubt }
import ../mentions { FoundVerb, Mention, Scan }
import ../pieces { Piece }
import ../readings { Reading }
import ../rewriting { Slot }
import ../sentences { ends_sentence }
import ../setup { Platform, Setup }

pub fn find(
  scan: Scan,
  slots: Map<Int, Slot>,
  draft: [Text],
  line_id: Str,
  setup: Setup,
  target: Platform,
) -> List<Doubt> {
  with_objects = Set.of(scan.mentions.filter_map(mention => mention.verb?.at))
  var doubts = List<Doubt>()
  for mention in scan.mentions {
    slot = slots.get(mention.at) else panic("every mention has a slot")
    if slot.wording() is none { continue }
    for verb in scan.verbs {
      if not may_reach(verb, mention, scan.pieces, with_objects) { continue }
      supposed =
        readings.read_all(Mention { ..copy mention, verb }, scan.pieces, line_id, setup, target)
      old_verb = scan.pieces[verb.at].text
      if supposed.any(
        reading => is_own_verb(reading, slot)
          and not gives(reading, old_verb, draft[verb.at], draft[mention.at])
      ) {
        doubts.push(:loose_verb(old_verb, scan.pieces[mention.at].text))
      }
    }
  }

  doubts
}

// This is asked of every verb and every name in a line, so it mustn't search the line itself.
// `with_objects` has the place of each verb that has an object.
fn may_reach(verb: FoundVerb, mention: Mention, parts: [Piece], with_objects: Set<Int>) -> Bool {
  if verb.sentence != mention.sentence { return false }

  // A verb that has an object can only share it with later names that have no verb of their own.
  may_share = mention.verb is none and verb.at < mention.at
  if not may_share and with_objects.has(verb.at) { return false }

  // The later of the two is no fraction, so the full stop of "Pociągnij.1" parts them.
  later = max(verb.at, mention.at)
  not ends_sentence(parts[..later], later - 1)
}

// Whether a reading has one of its control's verbs, and an action and a form that are still open.
fn is_own_verb(reading: Reading, slot: Slot) -> Bool {
  :button(role) = reading.meaning else return false
  role.governor?.gesture is not none
    and slot.roles().any(open => open.action == role.action and open.form == role.form)
}

fn gives(reading: Reading, old_verb: Str, new_verb: Str, new_name: Str) -> Bool {
  :worded(wording) = reading.outcome else return false
  wording.name == new_name and (wording.verb else old_verb) == new_verb
}
