import ./helpers { Target, trial }
import ./pieces { Signs, placeholders_in, split, text_of }

fn found(line: Str) -> List<Text> { placeholders_in(line, Signs { symbols: ["A", "B"] }) }

test "the usual engines' placeholders are each one piece" {
  placeholder = each(
    `{0}`,
    `{przycisk A}`,
    `{{name}}`,
    `{a:{b}}`,
    `${hp}`,
    "$hp",
    "$imię",
    "%kółko%",
    "[img width=16]",
    "$HERO$",
    "%s",
    "%1$d",
    "%.2f",
    "%lld",
    "%1",
    "%@",
    "%%",
    "%(name)s",
    "%HERO%",
    "<b>",
    "</color>",
    `<sprite name="A">`,
    "[name]",
    `\n`,
    "&nbsp;",
    "&#160;",
  )
  expect found("Masz {placeholder} tutaj") == [placeholder]
}

test "placeholders that touch are told apart" {
  expect found("%s%d %dx%d") == ["%s", "%d", "%d", "%d"]
}

test "ordinary signs aren't placeholders" {
  expect found(each("50% szans", "a < b > c", "5 $", "R&D", `{ otwarty`, "[A]", "100%", `\`))
    .is_empty()
}

test "a bold tag isn't the B button" { expect found("[B]Uwaga[/B] [A]") == ["[B]", "[/B]"] }

test "the branches of an ICU choice are prose" {
  expect found(`{n, plural, one {raz} other {# razy}}`) == [`{n, plural, one {`, `} other {`, `}}`]
}

table Selector | text: Str {
  keyword      | "other"
  number       | "=0"
  capitalized  | "Female"
  camel_case   | "rightHand"
  symbol       | "RT"
  hyphenated   | "non-binary"
  polish       | "żeński"
}

table Padding | text: Str {
  nothing     | ""
  space       | " "
  indented    | "\r\n\t"
  escaped     | `\n\t `
}

data Branch { before: Padding, selector: Selector, after: Padding }

test "however an ICU choice is laid out, its prose is just what's in its branches" (
  first: Branch,
  others: List<Branch>,
  last: Padding,
) {
  branches = ([first] + others).map(
    branch => "{branch.before.text}{branch.selector.text}{branch.after.text}\{Skok %d.\}"
  )
  parts = split("\{n, select,{branches.join("")}{last.text}\} \{hero\}!", Signs { symbols: [] })
  expect text_of(parts.filter(piece => piece.kind != :placeholder))
    == "Skok .".repeat(branches.size) + " !"
}

test "a variable between percent signs is one piece, however many parts its name has" (
  picks: List<u8>,
) {
  parts = [".RT", "-A", ":żółw", "_2"]
  variable = "%input{picks.map(pick => parts[Int(pick) % parts.size]).join("")}%"
  expect found("Masz {variable}, {variable}.") == [copy variable, variable]
}

table Stretch | text: Str                  | tags: Str {
  button      | "[B] Unik "                | ""
  bold        | "[B]teraz[/B] "            | "[B] [/B]"
  twice_bold  | "[B]już [B]teraz[/B][/B] " | "[B] [B] [/B] [/B]"
  bold_button | "[B][A][/B] "              | "[B] [/B]"
  small_bold  | "[b][B][/b] "              | "[b] [/b]"
  italic      | "[i][B] Unik[/i] "         | "[i] [/i]"
  angled      | "<B>[B]</B> "              | "<B> </B>"
  with_value  | "[B=2]teraz[/B] "          | "[B=2] [/B]"
}

test "in any run of buttons and tagged text, the placeholders are just the tags" (
  stretches: List<Stretch>,
) {
  expect found(stretches.map(stretch => stretch.text).join(""))
    == stretches.flat_map(stretch => stretch.tags.words().list().map(tag => "{tag}"))
}

test "a backslash, u and four hex digits are one placeholder, whatever follows" (
  code: u16,
  is_upper: Bool,
) {
  digits = Int(code).hex(4)
  escape = `\u` + if is_upper { digits.upper_ascii() } else { digits }
  after = each("A", "0", "żółw")
  expect split("x{escape}{after}", Signs { symbols: ["A"] }).map(piece => piece.text)
    == ["x", escape, after]
}

test "any other escape is of one letter" {
  (text, escape) = each((`\u00a`, `\u`), (`\u00aż`, `\u`), (`\u+0a0`, `\u`), (`\n00a0`, `\n`))
  expect found(text) == [escape]
}

test "a line's variables are found in order, inside its tags too" {
  line = `{hero}: <b>%d</b> 50% \n<color={0}>$imię [icon:%PAD%] {n, plural, other {${hp}.}} &nbsp;`
  expect variables_in(line)
    == [`{hero}`, "%d", `{0}`, "$imię", "%PAD%", `{n, plural, other {`, `${hp}`, `}}`]
}

test "every branch of an ICU select is ported, and its selectors stay" {
  expect trial(`{g, select, Male {[A]} Female {[A]} other {[A]}}`).to(:pc).final
    == `{g, select, Male {[Spacja]} Female {[Spacja]} other {[Spacja]}}`
  expect trial(`{side, select, none {[A]} RT {[A]}}`).to(:pc).draft.join("")
    == `{side, select, none {[Spacja]} RT {[Spacja]}}`
}

test "a variable with a dotted name stays as it is" {
  expect trial("Klawisz: %input.RT%").to(:pc).final == "Klawisz: %input.RT%"
}

test "a name with an escaped space in it waits, and other escapes are left alone" {
  target = each(Target.all)
  text = each(`Naciśnij przycisk\u00a0A.`, `Pociągnij prawy\u00a0spust.`)
  expect trial(text, id: "TUT_JUMP").to(target).final is none
  coins = trial(`Masz 5\u00a0monet.`, id: "TUT_COIN")
  expect coins.status(target) == :unchanged
}

table Prompt       | text: Str {
  verb_and_name    | "Naciśnij przycisk A, aby skoczyć."
  verb_and_symbol  | "Nie pociągaj teraz RT"
  two_nouns        | "Wychyl prawą gałkę"
  unknown_button   | "Kucnij przyciskiem L3"
  unlisted_control | "Użyj teraz krzyżaka"
  pressed_stick    | "Wciśnij LS, aby biec."
  adjective        | "Skacz zielonym przyciskiem A"
  preposition      | "Skacz z przyciskiem A"
}

test "whichever of its spaces are escaped, a line is ported as it is with entities" (
  prompt: Prompt,
  gaps: [Bool; 4],
  target: Target,
) {
  set_time_limit(120s)
  var text = ""
  for at, word in prompt.text.words().list() {
    if at > 0 {
      text.add(if gaps[at - 1] { "&nbsp;" } else { " " })
    }

    text.add(word)
  }

  escape = each(`\u00a0`, `\u202F`)
  wanted = trial(text).to(target)
  ported = trial(text.replace("&nbsp;", escape)).to(target)
  expect ported.final == wanted.final?.replace("&nbsp;", escape)
  expect ported.doubts == wanted.doubts
}
