test "a line is cut into words, spaces, marks and placeholders" {
  pieces = split(`Użyj  {item}, [A]!`, Signs { symbols: ["A"] })
  expect pieces.map(piece => piece.text) == ["Użyj", "  ", `{item}`, ",", " ", "[", "A", "]", "!"]
  expect pieces[..4].map(piece => piece.kind) == [Kind.word, :space, :placeholder, :mark]
}

test "any run of awkward characters can be split" (picks: List<u8>) {
  signs = `{ } % $ < > [ ] & ; \ ( ) # , ż A s 1 plural`.words().list()
  line = picks.map(pick => signs[Int(pick) % signs.size]).join("")
  expect split(line, Signs { symbols: ["A"] }).map(piece => piece.text).join("") == line
}
