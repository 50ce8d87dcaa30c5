// Spots what stands beside a name that suited the old name, and doesn't suit the new one.
// Adjectives and pronouns are in `doubts`.
import ../agreement
import ../doubts { Doubt, any_renaming }
import ../lexicon { Sense }
import ../mentions { Scan }
import ../pieces { Piece }
import ../rewriting { Slot }
import ../sentences { is_conjunction, is_linking_word, words_beside }
import ../setup { Platform, Setup }
import ../tags

pub fn find(scan: Scan, slots: Map<Int, Slot>, setup: Setup, target: Platform) -> List<Doubt> {
  var found = List<Doubt>()
  for name_at, slot in slots {
    senses = scan.senses_at(name_at)
    for at in words_beside(scan.pieces, name_at) {
      word = scan.pieces[at]
      if at < name_at and is_stale_preposition(word, slot) {
        found.push(:stale_preposition(word.text))
      } else if may_be_stale_verb(word, senses, slot, setup, target) {
        found.push(:stale_number(word.text))
      } else if at > name_at
          and becomes_object(senses, slot, setup, target)
          and may_be_object(scan, at) {
        found.push(:second_object(word.text))
      }
    }

    if slot.wording() is some(wording) and becomes_tag(scan.pieces, name_at, wording.name) {
      found.push(:new_tag(wording.name))
    }
  }

  found
}

fn becomes_tag(parts: [Piece], at: Int, new_name: Str) -> Bool {
  if parts[..at].last()?.text != "[" or parts.get(at + 1)?.text != "]" { return false }
  later = parts[at..].filter(piece => piece.kind == :placeholder).map(piece => piece.text)
  tags.is_closed_exactly("[{new_name}]", later)
}

// It's "z przycisku", but "ze spacji". A symbol or a picture isn't said as it's spelled, so it
// isn't checked.
fn is_stale_preposition(word: Piece, slot: Slot) -> Bool {
  preposition = word.plain()
  starts: List<Text> = match preposition {
    "z" | "ze" => ["sz", "rz", "s", "z", "ś", "ź", "ż", "ws", "wz"]
    "w" | "we" => ["w", "f"]
    else => return false
  }

  if slot.roles().all(role => not role.form.is_case()) { return false }
  name = pieces.plain(slot.wording()?.name else return false)
  starts_cluster(name, starts) != preposition.ends_with("e")
}

// Whether a name has one of these starts, and then another consonant.
fn starts_cluster(name: Str, starts: [Text]) -> Bool {
  start = starts.first_where(letters => name.starts_with(letters)) else return false
  next = name[start.size..].first_chars(1)
  not "aąeęioóuy ".contains(next)
}

// "Lewa gałka służy" can't become "klawisze WASD służy". The page doesn't know the game's verbs, so
// nearly any word may be one.
fn may_be_stale_verb(
  word: Piece,
  senses: [Sense],
  slot: Slot,
  setup: Setup,
  target: Platform,
) -> Bool {
  any_renaming(senses, slot, setup, target, (role, old_control, new_control) => {
    role.form == :nominative
      and agreement.changes_number(old_control, new_control)
      and not is_conjunction(word)
      and word.plain() is not "to" | "oto"
      and not agreement.may_break_adjective(word.plain(), role.form, old_control, new_control)
  })
}

fn may_be_object(scan: Scan, at: Int) -> Bool {
  word = scan.pieces[at]
  not is_conjunction(word) and not is_linking_word(word) and scan.verbs.all(verb => verb.at != at)
}

// In "kliknij lewym przyciskiem myszy wroga", the name only says what to click with. "Naciśnij"
// takes it as its object, and then has no room for the enemy.
fn becomes_object(senses: [Sense], slot: Slot, setup: Setup, target: Platform) -> Bool {
  any_renaming(senses, slot, setup, target, (role, old_control, new_control) => {
    gesture = role.governor?.gesture else return false
    role.form is :instrumental | :symbol | :picture
      and setup.verb_for(old_control, gesture)?.takes == :instrumental
      and setup.verb_for(new_control, gesture)?.takes != :instrumental
  })
}
