import ./helpers { trial }
import ./pieces { Signs }

fn cut(text: Str) -> List<Piece> { pieces.split(text, Signs { symbols: [] }) }

table Gap     | text: Str | ends_sentence: Bool | ends_negation: Bool | ends_object: Bool {
  space       | " "       | false               | false               | false
  full_stop   | ". "      | true                | true                | true
  exclamation | "! "      | true                | true                | true
  question    | "? "      | true                | true                | true
  point       | " 1.5 "   | false               | false               | false
  fraction    | " 1,5 "   | false               | false               | false
  comma       | ", "      | false               | true                | true
  semicolon   | "; "      | false               | true                | true
  colon       | ": "      | false               | true                | false
  dash        | " – "     | false               | true                | false
  long_dash   | " — "     | false               | true                | false
  conjunction | " lub "   | false               | false               | true
  line_break  | "\n"      | false               | false               | true
  escape      | `\n`      | false               | false               | true
}

test "a sentence and each kind of clause end just where they should" {
  gap = each(Gap.all)
  parts = cut("raz{gap.text}dwa")
  expect (sentence_end(parts, 0) < parts.size) == gap.ends_sentence
  expect (sentence_start(parts, parts.size - 1) > 0) == gap.ends_sentence
  expect (end_of(parts, 0, ends_clause_for_negation) < parts.size) == gap.ends_negation
  expect (end_of(parts, 0, ends_clause_for_object) < parts.size) == gap.ends_object
}

test "every noun for button has the stem, but not every word with the stem is the noun" {
  for word in button_cases { expect has_button_stem(cut(word)[0]) }
  other = each("przyciskać", "klawiszowy")
  expect has_button_stem(cut(other)[0]) and not is_button_noun(other)
}

test "an escape parts a verb from a name just if its character would" {
  (escape, character) = each((`\u000a`, "\n"), (`\u2026`, "…"), (`\u201e`, "„"), (`\u0009`, "\t"))
  expect trial("Puść{escape}przycisk A").to(:pc).final?.replace(escape, character)
    == trial("Puść{character}przycisk A").to(:pc).final
}
