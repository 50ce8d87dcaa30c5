import ./helpers { trial }

// Returns whether the tag at this place is closed: exactly, in any capitals, and by `pairs_in`.
fn answers(line: [Text], at: Int) -> (Bool, Bool, Bool) {
  parts = line.map(text => Piece { text, kind: :placeholder })
  offset = line[..at].sum(text => text.size)
  (
    is_closed_exactly(line[at], line[at + 1..]),
    is_closed_in_any_capitals(parts[at], parts[at + 1..]),
    pairs_in(line.join("")).any(pair => pair.opening == offset),
  )
}

test "a closing tag in other capitals closes a tag, except by the exact rule" {
  expect answers(["[B]", "[/b]"], 0) == (false, true, true)
}

test "a nearer tag in other capitals takes the closing tag only where capitals don't matter" {
  expect answers(["<b>", "<B>", "</b>"], 0) == (true, false, true)
  expect answers(["<b>", "<B>", "</b>"], 1) == (false, true, false)
}

table Tag      | text: Str     | opens: Bool {
  bold         | "<b>"         | true
  bold_end     | "</b>"        | false
  squared      | "[b]"         | true
  squared_end  | "[/b]"        | false
  color        | "<color=red>" | true
  color_end    | "</color>"    | false
  nameless_end | "</>"         | false
}

test "in lower case, the three rules agree about every tag" (drawn: List<Tag>) {
  line = drawn.map(tag => "{tag.text}")
  for at, tag in drawn {
    if not tag.opens { continue }
    (exactly, in_any_capitals, is_paired) = answers(line, at)
    expect exactly == in_any_capitals and exactly == is_paired
  }
}

test "a button before bold text is ported" {
  line = trial("[B] Unik [B]teraz[/B]", id: "TUT_DODGE")
  expect line.to(:pc).final == "[Shift] Unik [B]teraz[/B]"
  expect line.to(:playstation).final == "[○] Unik [B]teraz[/B]"
  expect line.to(:switch).final == "[A] Unik [B]teraz[/B]"
}
