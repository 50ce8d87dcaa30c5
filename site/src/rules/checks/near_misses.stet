// Finds what looks like a button, but isn't any of the old controls, and so wouldn't be rewritten.
// It also finds a name that can't be rewritten without losing a line break.
import ../capitals
import ../declension
import ../doubts { Doubt }
import ../lexicon { Lexicon }
import ../pieces { Piece, has_line_break }
import ../placeholders
import ../sentences { has_button_stem, is_conjunction, is_filler, sentence_end, sentence_start }
import ./unlisted_pictures { is_unlisted_picture }

// Every case of the nouns that mean a control even if the old platform lists none by that name.
const controller_words: Set<Text> = Set.of(
  [
    "drążek drążka drążkowi drążkiem drążku drążki drążków drążkom drążkami drążkach",
    "gałka gałki gałce gałkę gałką gałko gałek gałkom gałkami gałkach",
    "krzyżak krzyżaka krzyżakowi krzyżakiem krzyżaku krzyżaki krzyżaków krzyżakom krzyżakami krzyżakach",
    "spust spustu spustowi spustem spuście spusty spustów spustom spustami spustach",
    "bumper bumpera bumperowi bumperem bumperze bumpery bumperów bumperom bumperami bumperach",
  ].flat_map(cases => cases.words().list().map(word => "{word}"))
)

type Side = left | right

// Every form of "lewy" and "prawy" has one of these. The directions "lewo" and "prawo" don't.
const side_endings: List<Text> = ["y", "a", "e", "i", "ego", "ej", "emu", "ą", "ym", "ymi", "ych"]

pub fn find(parts: [Piece], lexicon: Lexicon) -> List<Doubt> {
  // Every unlisted picture is quoted.
  claim every at, piece in parts {
    if is_unlisted_picture(parts, at, lexicon) { result.has(:hidden_name(piece.text)) }
  }

  // So is every listed picture that isn't an old control's.
  claim every piece in parts {
    if piece.kind == :picture { result.has(:new_picture(piece.text)) }
  }

  // So is every name with a line break.
  claim every piece in parts {
    if piece.kind == :name and piece.text.has('\n') { result.has(:broken_name(piece.text)) }
  }

  var doubts = List<Doubt>()
  for at, piece in parts {
    if is_unlisted_picture(parts, at, lexicon) {
      doubts.push(:hidden_name(piece.text))
    } else if piece.kind == :picture {
      doubts.push(:new_picture(piece.text))
    } else if piece.kind == :name and has_line_break(piece.text) {
      doubts.push(:broken_name(piece.text))
    } else if unknown_label(piece, parts[..at], lexicon) is some(label) {
      doubts.push(:unknown_button(label))
    } else if is_partial_name(piece, parts[at + 1..], lexicon) {
      doubts.push(:partial_name(piece.text))
    } else if is_other_side(parts, at, lexicon) {
      doubts.push(:other_side(piece.text))
    } else if is_controller_word(piece) {
      doubts.push(:unlisted_control(piece.text))
    } else if hides_a_name(piece, lexicon) {
      doubts.push(:hidden_name(piece.text))
    }
  }

  doubts
}

// A label follows a verb or a word for "button", and has a capital letter.
fn unknown_label(piece: Piece, before: [Piece], lexicon: Lexicon) -> Text? {
  label = piece.text.trim_prefix("[").trim_suffix("]")
  if piece.kind is not :word | :placeholder or not capitals.starts_upper(label) { return none }
  lead = try before.last_where(earlier => not is_filler(earlier))
  if not has_button_stem(lead) and lexicon.verb_senses(lead).is_empty() { return none }

  // A capital says little in a variable or in a line that's all capitals, unless the word is short.
  stands_out = piece.kind == :word and capitals.has_lower_case(lead.text)
  is_short = label.size <= 2 and not is_conjunction(piece)
  if stands_out or is_short { "{label}" } else { none }
}

fn is_partial_name(piece: Piece, after: [Piece], lexicon: Lexicon) -> Bool {
  if not lexicon.is_in_a_name(piece) or has_button_stem(piece) { return false }
  if declension.is_control_noun(piece.plain()) { return true }

  // In "lewą i prawą gałkę", the first adjective has no noun of its own.
  [_, conjunction, _, next, ..] = after else return false
  piece.text.size > 1
    and is_conjunction(conjunction)
    and next.kind == :name
    and not lexicon.signs.is_listed_picture(next)
}

// In "steruj lewą gałką, a celuj prawą", the last word is a control that borrows the name's noun.
fn is_other_side(parts: [Piece], at: Int, lexicon: Lexicon) -> Bool {
  side = side_of(parts[at]) else return false
  parts[sentence_start(parts, at)..sentence_end(parts, at)].any(
    piece => piece.kind == :name
      and side_of(pieces.split(piece.text, lexicon.signs)[0]) is some(named)
      and named != side
  )
}

fn side_of(piece: Piece) -> Side? {
  // Every word of the table comes here, and its first letter rules most of them out cheaply.
  if piece.kind != :word or piece.text[0] is not 'l' | 'L' | 'p' | 'P' { return none }
  word = piece.plain()
  if word.strip_prefix("lew") is some(ending) and side_endings.has(ending) { return Side.left }
  if word.strip_prefix("praw") is some(ending) and side_endings.has(ending) { return Side.right }
  none
}

// A variable may well be called "{kwadrat}", but "<Naciśnij kwadrat>" is likelier to be a prompt.
fn hides_a_name(piece: Piece, lexicon: Lexicon) -> Bool {
  if piece.kind != :placeholder { return false }
  if not placeholders.has_space(piece.text) and not may_list_buttons(piece.text) { return false }
  inside = lexicon.join_names(pieces.split(piece.text[1..], lexicon.signs))
  is_tag = piece.text[0] is '<' | '['
  inside.any(part => part.kind == :name or (is_tag and is_controller_word(part)))
}

// As "[L3+A]" does, though a closing tag such as "[/B]" doesn't.
fn may_list_buttons(placeholder: Str) -> Bool {
  inside = placeholder.strip_prefix("[") else return false
  inside.has('+') or inside.trim_prefix("/").has('/')
}

fn is_controller_word(piece: Piece) -> Bool {
  piece.kind == :word and controller_words.has(piece.plain())
}
