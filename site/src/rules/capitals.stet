import unicode

// Writes `words` the way that `found` is written, where `usual` is how that's normally spelled. It
// carries over capitals, and a no-break space that keeps a label beside its noun.
pub fn imitate(words: Str, found: Str, usual: Str, starts_sentence: Bool) -> Text {
  spaced = if found.contains("\u{a0}") { bind_last_word(words) } else { "{words}" }
  if not has_lower_case(found) and has_lower_case(usual) { return unicode.upper(spaced) }
  is_capitalized = starts_upper(found) and (starts_sentence or not starts_upper(usual))
  if not is_capitalized { return spaced }
  first = spaced.first_chars(1)
  "{unicode.upper(first)}{spaced[first.size..]}"
}

fn bind_last_word(words: Str) -> Text {
  (before, some(last)) = words.cut_last(' ') else return words
  "{before}\u{a0}{last}"
}

pub fn has_lower_case(text: Str) -> Bool { text.char_list().any(unicode.is_lower) }

pub fn is_all_upper(text: Str) -> Bool {
  text.char_list().any(unicode.is_upper) and not has_lower_case(text)
}

pub fn starts_upper(text: Str) -> Bool { text.first_chars(1).char_list().any(unicode.is_upper) }

expect imitate("klawisz E", "przycisk A", "przycisk A", false) == "klawisz E"
expect imitate("środek", "Przycisk A", "przycisk A", false) == "Środek"
expect imitate("spację", "PRZYCISK A", "przycisk A", false) == "SPACJĘ"
expect imitate("klawisz Esc", "Start", "Start", false) == "klawisz Esc"
expect imitate("klawisz Esc", "START", "START", true) == "Klawisz Esc"

expect imitate("lewy klawisz Alt", "przycisk\u{a0}A", "przycisk A", false)
  == "lewy klawisz\u{a0}Alt"
