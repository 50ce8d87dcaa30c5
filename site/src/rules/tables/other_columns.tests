import ../grammar { Form }
import ../helpers { Capitals, Markup, drawn_game, old_name, pc_trial, trial }
import ../sample
import ../sheets { read_strings }

fn warned(text: Str, lexicon: Lexicon = Lexicon(sample.game)) -> List<(Text, List<Text>)> {
  find(read_strings(text, none, none, lexicon), lexicon).map(found => (found.heading, found.ids))
}

table Old     | symbol: Str {
  button      | "A"
  trigger     | "RT"
  stick       | "LS"
  view_button | "❐"
}

table Gap    | text: Str {
  space      | " "
  unbroken   | "\u{a0}"
  line_break | "\n"
  escaped    | `\u00a0`
  tag        | " <color name=red>"
}

type Place = Int where 0 <= it < 3

type Cell =
  | prose
  | mention(old_control: Old, form: Form, gap: Gap, markup: Markup, capitals: Capitals)

fn Cell.text(self) -> Text {
  :mention(old_control, form, gap, markup, capitals) = self else return "Press any przycisk"
  "Teraz {markup.round(capitals.apply(old_name(old_control.symbol, form)).replace(" ", gap.text))}."
}

test "the warnings have just the rows with a name in a column that isn't ported" (
  rows: List<[Cell; 3]>,
  polish: Place,
) {
  set_time_limit(120s)
  headings = List.filled_by(3, at => if at == polish { "pl" } else { "other {at}" })
  var text = "id,{headings.join(",")}", ids = List.filled(3, List<Text>())
  for number, row in rows {
    text.add("\nprzycisk A {number}")
    for at, cell in row {
      text.add(",\"{cell.text()}\"")
      if at != polish and cell is :mention(_, form, _, _, _) and form is not :symbol | :picture {
        ids[at].push("przycisk A {number}")
      }
    }
  }

  expect warned(text, lexicon: Lexicon(each(sample.game, drawn_game)))
    == List.filled_by(3, at => (headings[at], ids[at])).filter(column => not column.1.is_empty())
}

test "a name in a tag of several words counts, but a variable doesn't" {
  expect warned("ONE,x,<Naciśnij przycisk A>") == [("Column 3", ["ONE"])]
  expect warned(`ONE,x,{spacja} $mysz`, lexicon: Lexicon(pc_trial("").setup)).is_empty()
}

test "a symbol counts only if it's also a case of the name" {
  expect warned("ONE,x,Spacja,Shift", lexicon: Lexicon(pc_trial("").setup))
    == [("Column 3", ["ONE"])]
}

test "a first row that passes for a header is warned of too" {
  expect warned("KEY,Aby skoczyć, naciśnij przycisk A.\nDOOR,Nic")
    == [(" naciśnij przycisk A.", ["KEY"])]
}

test "a table with no other column has no warning" {
  expect warned(each("", "id,pl", "ONE=x, przycisk A", "przycisk A\tprzycisk A")).is_empty()
}

test "an other name is warned of too" {
  table = "id,pl,note\nONE,x,Strzelaj przyciskiem RT"
  var game = trial("")
  expect warned(table, lexicon: Lexicon(game.setup)).is_empty()
  game.add_name("RT", "przycisk RT")
  expect warned(table, lexicon: Lexicon(game.setup)) == [("note", ["ONE"])]
}

test "a listed picture in another column is passed over, as any tag is" {
  lexicon = Lexicon(drawn_game)
  picture = old_name("A", :picture)
  expect warned("ONE,x,Ten przycisk: {picture}", lexicon: lexicon).is_empty()
  expect warned("ONE,x,przycisk {picture} A", lexicon: lexicon) == [("Column 3", ["ONE"])]
}
