import ./helpers { pictured }
import ./sample

fn port(strings: StringTable, target: Int) -> List<Ported> {
  lexicon = Lexicon(sample.game)
  scans = strings.lines.map(line => mentions.scan(line.text, lexicon))
  port_all(strings.lines, scans, Map(), sample.game, sample.game.targets[target], lexicon)
}

fn waiting_ids(target: Int) -> List<Text> {
  strings = string_table.read(sample.strings)
  var ids = List<Text>()
  for at, ported in port(strings, target) {
    if ported.final is none { ids.push(strings.lines[at].id) }
  }

  ids
}

test "each of the sample's platforms has its own lines waiting" {
  expect waiting_ids(0) == ["TUT_LOOT", "HINT_CLIMB", "DLG_BABA_01"]
  expect waiting_ids(1) == ["TUT_SAFETY", "DLG_BABA_01"]
  expect waiting_ids(2) == ["TUT_SAFETY", "DLG_BABA_01"]
}

test "there's no table while a line waits" {
  strings = string_table.read(sample.strings)
  expect finished_table(strings, port(strings, 0)) is none
}

test "an identifier or a note that looks like a mention is left alone" {
  strings = string_table.read("id,pl,note\nprzycisk A,Skacz przyciskiem A,przycisk A\nRT,Cześć,\n")
  expect finished_table(strings, port(strings, 0))
    == "id,pl,note\nprzycisk A,Skacz spacją,przycisk A\nRT,Cześć,\n"
}

test "a first row that may be a header is ported just if it names a button" {
  (first_cells, column) = each(("KEY", 1), ("Name", 1), ("id", 1), ("ONE,Text", 2))
  (text, wanted) = each(
    ("Skacz przyciskiem A", some("Skacz spacją")),
    ("RT", some("LPM")),
    ("Source Text", some("Source Text")),
    ("Użyj krzyżaka", none),
  )
  strings = read_strings("{first_cells},{text}\n", column, none, Lexicon(sample.game))
  expect strings.lines.is_empty() == (text == "Source Text")
  expect finished_table(strings, port(strings, 0)) == wanted.map(new => "{first_cells},{new}\n")
}

test "another language's heading may be spelled like a button" {
  strings = read_strings("id,LT,PL\nONE,RT,RT", none, none, Lexicon(sample.game))
  expect finished_table(strings, port(strings, 0)) == "id,LT,PL\nONE,RT,LPM"
}

test "a first row with a picture isn't passed over as a header" {
  strings = read_strings("KEY,Naciśnij <A>\nTWO,Nic", none, none, Lexicon(sample.game))
  expect strings.lines.size == 2 and finished_table(strings, port(strings, 2)) is none
}

// Returns the table for PC, in a game that has a picture for przycisk A.
fn pc_table(text: Str) -> Text? {
  game = pictured("").setup
  lexicon = Lexicon(game)
  strings = read_strings(text, none, none, lexicon)
  scans = strings.lines.map(line => mentions.scan(line.text, lexicon))
  finished_table(strings, port_all(strings.lines, scans, Map(), game, game.targets[0], lexicon))
}

test "a stray quote in one cell doesn't hide a prompt in another that has two lines" {
  (top, first_note, second_note) = each(("\tnote", "\tnazwa", "\tunik"), ("", "", ""))
  first = each(`Karczma "Pod Dębem"`, `Naciśnij <sprite name="xbox_a">.`)
  text =
    "id\tpl{top}\nTUT_1\t{first}{first_note}\nTUT_2\t\"Uwaga!\nNaciśnij przycisk B.\"{second_note}"
  expect string_table.read(text).lines.map(line => line.id) == ["TUT_1", "TUT_2"]
  expect pc_table(text)
    == text.replace("przycisk B", "klawisz Shift").replace("xbox_a", "key_space")
}

test "a quotation that runs over two rows of tabs is still two lines" {
  text = "DLG_1\t\"Idź tam,\nDLG_2\tnaciśnij przycisk A.\"\nDLG_3\tKarczma \"Pod Dębem\""
  expect string_table.read(text).lines.map(line => line.id) == ["DLG_1", "DLG_2", "DLG_3"]
  expect pc_table(text) == text.replace("przycisk A", "spację")
}
