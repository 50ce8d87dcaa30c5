// Says which tags are closed. A closing tag closes only the nearest open tag of its name before it,
// and a name includes its bracket. Three rules ask, and each treats capitals in its own way:
//
// - `is_closed_exactly` tells a tag from a symbol in square brackets. Capitals matter, so the "[B]"
//   in "[b][B][/b]" is a button, and so is the one in "[B]teraz[/b]".
// - `is_closed_in_any_capitals` tells a tag from an unlisted picture. Capitals don't matter, so the
//   "<B>" in "<B>Uwaga</b>" is no picture.
// - `pairs_in` tells a tag from a listed picture. Other capitals count only if no open tag has the
//   same ones, so "<B>Uwaga</b>" is bold text, but "<b><B></b>" may be a picture in bold.
import unicode
import ./pieces { Piece, plain }
import ./placeholders

// The offsets in a line of a tag, and of the closing tag that closes it.
pub data Pair { opening: Int, closing: Int }

// `later` has the tags that follow this one in its line.
pub fn is_closed_exactly(tag: Str, later: [Text]) -> Bool {
  name = name_of(tag)
  closing = "{name[..1]}/{name[1..]}"
  var still_open = 1
  for other in later {
    if name_of(other) == name { still_open += 1 }
    if name_of(other) == closing { still_open -= 1 }
    if still_open == 0 { return true }
  }

  false
}

// Whether "[inside]" is closed exactly, in a line whose `rest` hasn't been cut into pieces yet.
pub fn is_closed_in_text(inside: Str, rest: Str) -> Bool {
  if not rest.contains("[/{inside}]") { return false }
  later = rest.split('[').list()[1..].filter_map(part => "[{part[..try part.find(']')]}]")
  is_closed_exactly("[{inside}]", later)
}

pub fn is_closed_in_any_capitals(tag: Piece, later: [Piece]) -> Bool {
  is_closed_exactly(tag.plain(), later.map(other => other.plain()))
}

// Here a tag's partner depends on which earlier tags are still open, so the whole line is paired at
// once. Tags inside square brackets count too, since those may turn out to be prose.
pub fn pairs_in(line: Str) -> List<Pair> {
  var pairs = List<Pair>(), open = List<(Int, Str)>()
  if not line.contains("</") and not line.contains("[/") { return pairs }
  for offset, byte in line.bytes {
    if byte is not '<' | '[' or placeholders.size_at_start(line[offset..], []) is none { continue }
    name = name_of(line[offset..])
    if name.get(1) != '/' {
      open.push((offset, name))
      continue
    }

    wanted = "{name[..1]}{name[2..]}"
    at = open.find_last_where(tag => tag.1 == wanted)
      else open.find_last_where(tag => plain(tag.1) == plain(wanted))
      else continue
    pairs.push(Pair { opening: open.remove(at).0, closing: offset })
  }

  pairs
}

// Returns a tag up to the end of its name, as in "[color" and "</b".
fn name_of(tag: Str) -> Str {
  unicode.split_prefix_where(tag, c => not c.is_space() and c is not '=' | '>' | ']').0
}
