// Finds the pieces of an old line that seem to be about a button, and wouldn't be ported as one: a
// word that's no old control's name, a placeholder that's an unlisted picture or has a name inside,
// a new control's picture, and a name that would lose its line break. Each gets one doubt at most.
import ../capitals
import ../declension
import ../doubts { Doubt }
import ../lexicon { Lexicon }
import ../pieces { Piece, has_line_break }
import ../placeholders
import ../sentences { has_button_stem, is_conjunction, is_filler, sentence_end, sentence_start }
import ./unlisted_pictures { is_unlisted_picture }

// Every case of the nouns that mean a control even if the old platform lists none by that name.
const controller_words: Set<Text> = Set.of(
  [
    "drążek drążka drążkowi drążkiem drążku drążki drążków drążkom drążkami drążkach",
    "gałka gałki gałce gałkę gałką gałko gałek gałkom gałkami gałkach",
    "krzyżak krzyżaka krzyżakowi krzyżakiem krzyżaku krzyżaki krzyżaków krzyżakom krzyżakami krzyżakach",
    "spust spustu spustowi spustem spuście spusty spustów spustom spustami spustach",
    "bumper bumpera bumperowi bumperem bumperze bumpery bumperów bumperom bumperami bumperach",
  ].flat_map(cases => cases.words().list().map(word => "{word}"))
)

type Side = left | right

// Every form of "lewy" and "prawy" has one of these. The directions "lewo" and "prawo" don't.
const side_endings: List<Text> = ["y", "a", "e", "i", "ego", "ej", "emu", "ą", "ym", "ymi", "ych"]

pub fn find(parts: [Piece], lexicon: Lexicon) -> List<Doubt> {
  // Every unlisted picture is quoted.
  claim every at, piece in parts {
    if is_unlisted_picture(parts, at, lexicon) { result.has(:hidden_name(piece.text)) }
  }

  // So is every listed picture that isn't an old control's.
  claim every piece in parts {
    if piece.kind == :picture { result.has(:new_picture(piece.text)) }
  }

  // So is every name with a line break.
  claim every piece in parts {
    if piece.kind == :name and piece.text.has('\n') { result.has(:broken_name(piece.text)) }
  }

  var doubts = List<Doubt>()
  for at, piece in parts {
    doubt: Doubt? = match piece.kind {
      :word => about_word(parts, at, lexicon)
      :placeholder => about_placeholder(parts, at, lexicon)
      :picture => :new_picture(piece.text)
      :name if has_line_break(piece.text) => :broken_name(piece.text)
      :name | :space | :mark => none
    }

    if doubt is some(found) { doubts.push(found) }
  }

  doubts
}

// A word may fail several checks, and the first one gives its warning:
//
// - A label comes first, so "Naciśnij Krzyżak" tells her to add that button.
// - Half a name comes before the two wider guesses. So the "lewą" of "lewą i prawą gałką" isn't
//   called the other side, and the "gałką" of a listed stick isn't called an unlisted control.
fn about_word(parts: [Piece], at: Int, lexicon: Lexicon) -> Doubt? {
  word = parts[at]
  if unknown_label(word, parts[..at], lexicon) is some(label) { return :unknown_button(label) }
  if is_partial_name(word, parts[at + 1..], lexicon) { return :partial_name(word.text) }
  if is_other_side(parts, at, lexicon) { return :other_side(word.text) }
  if is_controller_word(word) { :unlisted_control(word.text) } else { none }
}

// The first check wins here too. An unlisted picture comes before a label, so "Naciśnij [Rt]"
// doesn't tell her to add a button that she already has.
fn about_placeholder(parts: [Piece], at: Int, lexicon: Lexicon) -> Doubt? {
  piece = parts[at]
  if is_unlisted_picture(parts, at, lexicon) { return :hidden_name(piece.text) }
  if unknown_label(piece, parts[..at], lexicon) is some(label) { return :unknown_button(label) }
  if hides_a_name(piece, lexicon) { :hidden_name(piece.text) } else { none }
}

// A label follows a verb or a word for "button", and has a capital letter.
fn unknown_label(piece: Piece, before: [Piece], lexicon: Lexicon) -> Text? {
  label = piece.text.trim_prefix("[").trim_suffix("]")
  if not capitals.starts_upper(label) { return none }
  lead = try before.last_where(earlier => not is_filler(earlier))
  if not has_button_stem(lead) and lexicon.verb_senses(lead).is_empty() { return none }

  // A capital says little in a variable or in a line that's all capitals, unless the word is short.
  stands_out = piece.kind == :word and capitals.has_lower_case(lead.text)
  is_short = label.size <= 2 and not is_conjunction(piece)
  if stands_out or is_short { "{label}" } else { none }
}

fn is_partial_name(piece: Piece, after: [Piece], lexicon: Lexicon) -> Bool {
  if not lexicon.is_in_a_name(piece) or has_button_stem(piece) { return false }
  if declension.is_control_noun(piece.plain()) { return true }

  // In "lewą i prawą gałkę", the first adjective has no noun of its own.
  [_, conjunction, _, next, ..] = after else return false
  piece.text.size > 1
    and is_conjunction(conjunction)
    and next.kind == :name
    and not lexicon.signs.is_listed_picture(next)
}

// In "steruj lewą gałką, a celuj prawą", the last word is a control that borrows the name's noun.
fn is_other_side(parts: [Piece], at: Int, lexicon: Lexicon) -> Bool {
  side = side_of(parts[at]) else return false
  parts[sentence_start(parts, at)..sentence_end(parts, at)].any(
    piece => piece.kind == :name
      and side_of(pieces.split(piece.text, lexicon.signs)[0]) is some(named)
      and named != side
  )
}

fn side_of(piece: Piece) -> Side? {
  // Every word of the table comes here, and its first letter rules most of them out cheaply.
  if piece.kind != :word or piece.text[0] is not 'l' | 'L' | 'p' | 'P' { return none }
  word = piece.plain()
  if word.strip_prefix("lew") is some(ending) and side_endings.has(ending) { return Side.left }
  if word.strip_prefix("praw") is some(ending) and side_endings.has(ending) { return Side.right }
  none
}

// A variable may well be called "{kwadrat}", but "<Naciśnij kwadrat>" is likelier to be a prompt.
fn hides_a_name(piece: Piece, lexicon: Lexicon) -> Bool {
  if not placeholders.has_space(piece.text) and not may_list_buttons(piece.text) { return false }
  inside = lexicon.join_names(pieces.split(piece.text[1..], lexicon.signs))
  is_tag = piece.text[0] is '<' | '['
  inside.any(part => part.kind == :name or (is_tag and is_controller_word(part)))
}

// As "[L3+A]" does, though a closing tag such as "[/B]" doesn't.
fn may_list_buttons(placeholder: Str) -> Bool {
  inside = placeholder.strip_prefix("[") else return false
  inside.has('+') or inside.trim_prefix("/").has('/')
}

fn is_controller_word(piece: Piece) -> Bool {
  piece.kind == :word and controller_words.has(piece.plain())
}
