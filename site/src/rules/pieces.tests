fn found(line: Str) -> List<Text> { placeholders_in(line, ["A", "B"]) }

test "a line is cut into words, spaces, marks and placeholders" {
  pieces = split(`Użyj  {item}, [A]!`, ["A"])
  expect pieces.map(piece => piece.text) == ["Użyj", "  ", `{item}`, ",", " ", "[", "A", "]", "!"]
  expect pieces[..4].map(piece => piece.kind) == [Kind.word, :space, :placeholder, :mark]
}

test "the usual engines' placeholders are each one piece" {
  placeholder = each(
    `{0}`,
    `{przycisk A}`,
    `{{name}}`,
    `{a:{b}}`,
    `${hp}`,
    "$hp",
    "$imię",
    "%kółko%",
    "[img width=16]",
    "$HERO$",
    "%s",
    "%1$d",
    "%.2f",
    "%lld",
    "%1",
    "%@",
    "%%",
    "%(name)s",
    "%HERO%",
    "<b>",
    "</color>",
    `<sprite name="A">`,
    "[name]",
    `\n`,
    "&nbsp;",
    "&#160;",
  )
  expect found("Masz {placeholder} tutaj") == [placeholder]
}

test "placeholders that touch are told apart" {
  expect found("%s%d %dx%d") == ["%s", "%d", "%d", "%d"]
}

test "ordinary signs aren't placeholders" {
  expect found(each("50% szans", "a < b > c", "5 $", "R&D", `{ otwarty`, "[A]", "100%", `\`))
    .is_empty()
}

test "a bold tag isn't the B button" { expect found("[B]Uwaga[/B] [A]") == ["[B]", "[/B]"] }

test "the branches of an ICU choice are prose" {
  expect found(`{n, plural, one {raz} other {# razy}}`) == [`{n, plural, one {`, `} other {`, `}}`]
}

test "any run of awkward characters can be split" (picks: List<u8>) {
  signs = `{ } % $ < > [ ] & ; \ ( ) # , ż A s 1 plural`.words().list()
  line = picks.map(pick => signs[Int(pick) % signs.size]).join("")
  expect split(line, ["A"]).map(piece => piece.text).join("") == line
}
