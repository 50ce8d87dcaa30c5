import ./helpers { Style, lines_of }
import ./string_table { read }

test "tabs, commas, semicolons and key=value are all read" {
  text = each(
    "ONE\tTak, tak\nTWO\tNie",
    "id,text\r\nONE,\"Tak, tak\"\r\nTWO,Nie\r\n",
    "\u{feff}Key;en;PL\nONE;Yes;Tak, tak\n\nTWO;No;Nie",
    "Term|English|Polish\nONE|Yes|Tak, tak\nTWO|No|Nie",
    "# Menu\n[main]\nONE = Tak, tak\r\nTWO=Nie",
  )
  expect lines_of(text) == ["ONE:Tak, tak", "TWO:Nie"]
}

test "a quote in a table of tabs may be just text" {
  expect lines_of("ONE\t\"Stój\", rzekł") == ["ONE:\"Stój\", rzekł"]
}

test "commas in the text don't hide a table's semicolons" {
  expect lines_of("ONE;Naciśnij A, aby skoczyć, i biegnij\nTWO;Naciśnij B, aby uciec")
    == ["ONE:Naciśnij A, aby skoczyć, i biegnij", "TWO:Naciśnij B, aby uciec"]
}

test "key=value lines may be lined up with tabs" {
  expect lines_of("ONE\t\t= Naciśnij A\nANOTHER\t=\tNaciśnij B")
    == ["ONE:Naciśnij A", "ANOTHER:Naciśnij B"]
}

test "every identifier may start as a comment does" {
  expect lines_of("# Menu\n#STR_1,Naciśnij A") == ["#STR_1:Naciśnij A"]
}

table Joint | text: Str | own_sign: Str {
  comma     | ","       | ","
  semicolon | ";"       | ";"
  bar       | "|"       | "|"
  tab       | "\t"      | "\t"
  equals    | "="       | ""
  lined_up  | "\t\t= "  | ""
}

table Prefix | text: Str {
  nothing    | ""
  hash       | "#"
}

type Signs = List<u8> where it.size <= 6

test "whatever signs are in its texts, a table with no header is cut after its identifiers" (
  joint: Joint,
  prefix: Prefix,
  is_quoted: Bool,
  rows: List<Signs>,
) {
  signs = [", ", ",", "; ", " | ", "=", "1,5"]
  var source = "", wanted = List<Text>()
  for number, picks in rows {
    text = "Skok{picks.map(pick => signs[Int(pick) % signs.size]).join("i")}."
    has_quotes = not joint.own_sign.is_empty() and (is_quoted or text.contains(joint.own_sign))
    cell = if has_quotes { "\"{text}\"" } else { "{text}" }
    source.add("{prefix.text}LINE_{number}{joint.text}{cell}\n")
    wanted.push("{prefix.text}LINE_{number}:{text}")
  }

  expect lines_of(source) == wanted
}

test "a cell of a table of tabs may start with an equals sign, or have a comma" {
  expect lines_of("TITLE\t=== MENU ===\nONE\tNic") == ["TITLE:=== MENU ===", "ONE:Nic"]
  expect lines_of("Yes, sir\tTak jest") == ["Yes, sir:Tak jest"]
  expect lines_of("\"Yes, sir\";Tak jest") == ["Yes, sir:Tak jest"]
}

table Brackets | text: Str {
  button       | "[A]"
  indented     | "  [menu główne]"
  doubled      | "[[poziom]]"
  indexed      | "[poziom[0].menu]"
}

table Remainder | text: Str            | is_prose: Bool {
  nothing       | ""                   | false
  spaces        | " \u{a0}"            | false
  hash          | " # główne"          | false
  slashes       | "// [A] Skok"        | false
  words         | " Skok"              | true
  touching      | "Skok"               | true
  second_button | " [B]"               | true
  chord         | "+[B] Unik # szybko" | true
  mark          | ":"                  | true
}

test "in any layout, a row in brackets is skipped just if at most a comment follows them" (
  style: Style,
  brackets: Brackets,
  remainder: Remainder,
  is_first: Bool,
) {
  rest = "{style.top.trim_prefix("\u{feff}")}\nONE{style.joint}Nic{style.after}"
  row = "{brackets.text}{remainder.text}"
  text = if is_first { "{row}\r\n{rest}" } else { "{rest}\n{row}" }
  if remainder.is_prose {
    _ = read(text) catch problem {
      expect problem == :too_few_cells(if is_first { 1 } else { rest.lines().size + 1 })
      return
    }

    panic("the row was passed over")
  } else {
    expect lines_of(text) == lines_of(rest)
  }
}

test "an identifier may start with brackets" {
  expect lines_of("[menu]OK=Tak; nie\nONE=Nic") == ["[menu]OK:Tak; nie", "ONE:Nic"]
  expect lines_of("[menu] a, b=Tak\nONE=Nic") == ["[menu] a, b:Tak", "ONE:Nic"]
}

test "a text that a layout can hold is always written" (picks: List<u8>) {
  signs = ["\t", "\n", "\r", "\"", ",", "=", " ", "ż", "#"]
  text = picks.map(pick => signs[Int(pick) % signs.size]).join("")
  for source in [
    "id,pl\nA,x\nB,y", "A\tx\nB\ty", "A\t5\"\nB\ty", "A\t\"x\nx\"\nB\t5\"", "A=x\nB=y",
  ] {
    strings = read(source)
    if strings.layout.can_hold(text, strings.lines[0].text) {
      expect strings.with_texts([copy text, "y"]) is not none
    }
  }
}
