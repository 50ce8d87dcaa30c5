// What the page knows of a Polish sentence: where it and its clauses end, which words stand side by
// side, and the few common words that the rules look for.
import ./pieces { Piece }
import ./placeholders

// Every rule's sentences end here, so the full stop of "np." ends one for them all.
pub fn ends_sentence(parts: [Piece], at: Int) -> Bool {
  parts[at].text is "." | "!" | "?" and not is_decimal_mark(parts, at)
}

fn ends_sentence_or_pauses(parts: [Piece], at: Int) -> Bool {
  ends_sentence(parts, at) or (parts[at].text is "," | ";" and not is_decimal_mark(parts, at))
}

// As in "1.5" and "1,5". The last of the `parts` never is one, so a caller that passes only what
// comes before a name doesn't take the "1" of "Stój.1" for a fraction.
fn is_decimal_mark(parts: [Piece], at: Int) -> Bool {
  parts[at].text is "." | "," and parts.get(at + 1)?.text[0].is_digit() == true
}

// Two rules need a clause, and they differ. A colon or a dash starts a new thought, which an
// earlier "nie" doesn't reach: "Nie zwlekaj: naciśnij przycisk A".
pub fn ends_clause_for_negation(parts: [Piece], at: Int) -> Bool {
  ends_sentence_or_pauses(parts, at) or parts[at].text is ":" | "–" | "—"
}

// But a colon or a dash often leads from a verb to its object, as in "wciśnij: LS", so neither ends
// the search for that. A conjunction or a line break does.
pub fn ends_clause_for_object(parts: [Piece], at: Int) -> Bool {
  piece = parts[at]
  match piece.kind {
    :mark => ends_sentence_or_pauses(parts, at)
    :word => is_conjunction(piece)
    :space | :placeholder | :picture => not is_filler(piece)
    :name => false
  }
}

// These two return the bounds of the sentence or the clause that a place is in.
pub fn start_of(parts: [Piece], at: Int, ends: fn([Piece], Int) -> Bool) -> Int {
  for earlier in reverse 0..at {
    if ends(parts, earlier) { return earlier + 1 }
  }

  0
}

pub fn end_of(parts: [Piece], at: Int, ends: fn([Piece], Int) -> Bool) -> Int {
  for later in at..parts.size {
    if ends(parts, later) { return later }
  }

  parts.size
}

pub fn sentence_start(parts: [Piece], at: Int) -> Int { start_of(parts, at, ends_sentence) }

pub fn sentence_end(parts: [Piece], at: Int) -> Int { end_of(parts, at, ends_sentence) }

// Whether the word that follows these pieces is the first of its sentence.
pub fn is_sentence_start(before: [Piece]) -> Bool {
  for at, piece in reverse before {
    if ends_sentence(before, at) { return true }
    if piece.kind is :word | :name { return false }
  }

  true
}

// These may come between a verb and its object, as in "naciśnij szybko dwa razy przycisk A".
const adverbs: List<Text> = [
  "szybko", "krótko", "długo", "lekko", "mocno", "powoli", "delikatnie", "teraz", "ponownie",
  "znowu", "jeszcze", "jednocześnie", "dwukrotnie", "trzykrotnie", "wielokrotnie", "raz", "dwa",
  "trzy", "razy",
]

// Whether a piece can stand between a verb and its object.
pub fn is_filler(piece: Piece) -> Bool {
  match piece.kind {
    :space => not piece.text.has('\n')
    :placeholder if placeholders.escaped_char(piece.text) is some(c) =>
      (c.is_space() and c != '\n') or is_opening_mark("{c}")
    :placeholder => piece.text[0] is not '\\' | '}'
    :picture => true
    :mark => is_opening_mark(piece.text)
    :word => adverbs.has(piece.plain()) or piece.text.to_int() is not none
    :name => false
  }
}

// Whether a piece can stand between a one-letter word and its neighbor, to which it's often tied by
// a space that's written as a code. Unlike a filler, that may be a line break, but not a word, a
// mark or a variable. So the X in "2 razy X" and in "2 (X)" isn't beside its number.
pub fn is_space_or_tag(piece: Piece) -> Bool {
  piece.kind == :space
    or piece.is_tag()
    or piece.plain() is "&nbsp;" | "&#160;" | "&#xa0;"
    or placeholders.escaped_char(piece.text)?.is_space() == true
}

fn is_opening_mark(text: Str) -> Bool { text is "[" | "(" | "\"" | "„" | "«" | "*" }

pub fn is_closing_mark(piece: Piece) -> Bool { piece.text is "]" | ")" | "”" | "»" }

// Returns the places of the words right before and after a piece, looking past fillers and the
// marks that enclose it. Any other mark, such as a comma, leaves that side with no word.
pub fn words_beside(parts: [Piece], at: Int) -> List<Int> {
  before = parts[..at].find_last_where(piece => not is_filler(piece))
  gap = parts[at + 1..].find_where(piece => not is_filler(piece) and not is_closing_mark(piece))
  var places = List<Int>()
  if before is some(place) { places.push(place) }
  if gap is some(size) { places.push(at + 1 + size) }
  places.filter(place => parts[place].kind == :word)
}

pub fn is_conjunction(piece: Piece) -> Bool { piece.plain() is "i" | "lub" | "albo" | "oraz" }

// Each of these starts a phrase or a clause of its own, so it's nobody's object.
const linking_words: List<Text> = [
  "a", "aby", "aż", "bez", "by", "dla", "do", "gdy", "jeśli", "kiedy", "ku", "między", "na", "nad",
  "o", "obok", "od", "po", "pod", "podczas", "poza", "przed", "przez", "przy", "w", "we", "wokół",
  "z", "za", "ze", "żeby",
]

pub fn is_linking_word(piece: Piece) -> Bool { linking_words.has(piece.plain()) }

const button_cases: Set<Text> = Set.of(
  [
    "przycisk przycisku przyciskowi przyciskiem przyciski przycisków przyciskom przyciskami przyciskach",
    "klawisz klawisza klawiszowi klawiszem klawiszu klawisze klawiszy klawiszów klawiszom klawiszami klawiszach",
  ].flat_map(cases => cases.words().list().map(word => "{word}"))
)

// There are two tests of a word for "button". This one stops a phrase, and takes just the cases of
// the two nouns, so "przestań przyciskać, A potem odejdź" can still be freed.
pub fn is_button_noun(plain_word: Str) -> Bool { button_cases.has(plain_word) }

// The checks use this one, which takes any word with either stem. So they expect a button after
// "przyciskać" too, as in "zacznij przyciskać L3".
pub fn has_button_stem(piece: Piece) -> Bool {
  if piece.kind != :word { return false }
  word = piece.plain()
  word.starts_with("przycisk") or word.starts_with("klawisz")
}
