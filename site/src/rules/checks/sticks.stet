// Clicking a stick in is another button than tilting it, though both go by the stick's name. An
// action only says what tilting becomes, so a line that presses a stick needs a person.
import ../doubts { Doubt }
import ../grammar { Form }
import ../lexicon { Lexicon }
import ../mentions { FoundVerb }
import ../pieces { Piece }
import ../sentences {
  ends_clause_for_object, has_button_stem, is_closing_mark, is_conjunction, is_filler,
}

pub fn find_pressed(parts: [Piece], verbs: [FoundVerb], lexicon: Lexicon) -> List<Doubt> {
  var doubts = List<Doubt>()
  for verb in verbs {
    sense = verb.senses.first_where(used => lexicon.pressing_verbs.has(used.verb)) else continue
    after = past_paired_verbs(parts[verb.at + 1..], lexicon)
    var candidates = objects(after)
    if candidates.all(piece => piece.kind != :name) {
      candidates.append(loose_names(parts, verb.at, parts.size - after.size, lexicon))
    }

    for object in candidates {
      if is_stick(object, sense.takes, lexicon) {
        doubts.push(:pressed_stick(parts[verb.at].text, object.text))
      }
    }
  }

  doubts
}

// In "naciśnij i przytrzymaj LS", the first verb's object comes after the second verb. A comma
// alone doesn't pair two verbs, but it may be part of a longer list of them.
fn past_paired_verbs(after: [Piece], lexicon: Lexicon) -> [Piece] {
  var start = 0, is_joined = false, is_in_list = false
  for at, piece in after {
    if is_in_list and not lexicon.verb_senses(piece).is_empty() {
      if is_joined { start = at + 1 }
      is_in_list = false
    } else if joins(piece) or piece.text == "," {
      is_in_list = true
      is_joined = joins(piece)
    } else if not is_filler(piece) or (may_show_a_button(piece) and not is_in_list) {
      break
    }
  }

  after[start..]
}

// Returns each piece that stands where a verb's object would, as both do in "wciśnij LB + LS". A
// comma may start a new clause, so what comes right after one doesn't count.
fn objects(after: [Piece]) -> List<Piece> {
  var found = List<Piece>(), is_expected = true
  for piece in after {
    if is_filler(piece) or is_closing_mark(piece) or has_button_stem(piece) { continue }
    if is_expected { found.push(piece) }
    is_expected = joins(piece)
    if not is_expected and piece.kind != :name and piece.text != "," { break }
  }

  found
}

// Returns the names that have no verb of their own, in the clause round `from..to`. Any of them may
// be its verb's object, as in "wciśnij też LS" and "lewą gałkę wciśnij".
fn loose_names(parts: [Piece], from: Int, to: Int, lexicon: Lexicon) -> List<Piece> {
  start = sentences.start_of(parts, from, ends_clause_for_object)
  end = sentences.end_of(parts, to, ends_clause_for_object)
  var names = List<Piece>()
  for at in start..end {
    if parts[at].kind != :name { continue }
    lead = parts[..at].last_where(piece => not is_filler(piece))
    has_verb = lead is some(word) and not lexicon.verb_senses(word).is_empty()
    if not has_verb { names.push(parts[at]) }
  }

  names
}

// Whether a piece names a stick, in a case that an object can have. "Kliknij" is listed with the
// instrumental, for a mouse, but it takes the usual cases too.
fn is_stick(piece: Piece, verb_takes: Form, lexicon: Lexicon) -> Bool {
  if lexicon.stick_symbols.has(piece.plain()) { return true }
  piece.kind == :name
    and lexicon.senses(piece.text).any(
      sense => lexicon.sticks.has(sense.control)
        and (sense.form is :accusative | :genitive | :picture or sense.form == verb_takes)
    )
}

fn joins(piece: Piece) -> Bool { is_conjunction(piece) or piece.text is "+" | "/" }

// The game may draw a button for any placeholder but a closing tag, as in "naciśnij {key}".
fn may_show_a_button(piece: Piece) -> Bool { piece.is_markup() and piece.text.get(1) != '/' }
