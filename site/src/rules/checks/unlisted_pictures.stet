// A game may draw a button from a tag, as in "<sprite=A>". Unless she has listed it, that's a
// placeholder and stays as it is, so its line needs a person.
import unicode
import ../lexicon { Lexicon }
import ../pieces { Piece, plain }
import ../setup { Platform }
import ../tags

// Whether a piece is a tag that has an old control's label in it, and that nothing closes.
pub fn is_unlisted_picture(parts: [Piece], at: Int, lexicon: Lexicon) -> Bool {
  tag = parts[at]
  if not tag.is_tag() or tag.text[1] == '/' { return false }
  runs(tag.text).any(run => lexicon.picture_labels.has(run))
    and not tags.is_closed_in_any_capitals(
      tag,
      parts[at + 1..].filter(later => later.is_tag() or lexicon.signs.is_listed_picture(later)),
    )
}

// Returns what a tag may call these controls: each one's symbol, and the word after "przycisk" in
// any of its names.
pub fn labels_of(platform: Platform) -> Set<Text> {
  var labels = Set<Text>()
  for control in platform.controls {
    if control.forms.get(:symbol) is some(symbol) { labels.add(plain(symbol)) }
    for name in control.names() {
      words = runs(name)
      for at in 1..words.size {
        if words[at - 1] == "przycisk" { labels.add(words[at]) }
      }
    }
  }

  labels
}

// Returns each whole run of letters and digits, in lower case.
fn runs(text: Str) -> List<Text> {
  unicode
    .split_where(text, c => not unicode.is_word_char(c))
    .filter(run => not run.is_empty())
    .map(plain)
}
