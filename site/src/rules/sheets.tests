import runtime
import ./helpers { Target, drawn_game, old_name, pictured, trial }
import ./sample

fn port(strings: StringTable, target: Int) -> List<Ported> {
  lexicon = Lexicon(sample.game)
  scans = strings.lines.map(line => mentions.scan(line.text, lexicon))
  port_all(strings.lines, scans, Map(), sample.game, sample.game.targets[target], lexicon)
}

fn waiting_ids(target: Int) -> List<Text> {
  strings = string_table.read(sample.strings)
  var ids = List<Text>()
  for at, ported in port(strings, target) {
    if ported.final is none { ids.push(strings.lines[at].id) }
  }

  ids
}

test "each of the sample's platforms has its own lines waiting" {
  expect waiting_ids(0) == ["TUT_LOOT", "HINT_CLIMB", "DLG_BABA_01"]
  expect waiting_ids(1) == ["TUT_SAFETY", "DLG_BABA_01"]
  expect waiting_ids(2) == ["TUT_SAFETY", "DLG_BABA_01"]
}

test "there's no table while a line waits" {
  strings = string_table.read(sample.strings)
  expect finished_table(strings, port(strings, 0)) is none
}

test "an identifier or a note that looks like a mention is left alone" {
  strings = string_table.read("id,pl,note\nprzycisk A,Skacz przyciskiem A,przycisk A\nRT,Cześć,\n")
  expect finished_table(strings, port(strings, 0))
    == "id,pl,note\nprzycisk A,Skacz spacją,przycisk A\nRT,Cześć,\n"
}

test "a first row that may be a header is ported just if it names a button" {
  (first_cells, column) = each(("KEY", 1), ("Name", 1), ("id", 1), ("ONE,Text", 2))
  (text, wanted) = each(
    ("Skacz przyciskiem A", some("Skacz spacją")),
    ("RT", some("LPM")),
    ("Source Text", some("Source Text")),
    ("Użyj krzyżaka", none),
  )
  strings = read_strings("{first_cells},{text}\n", column, none, Lexicon(sample.game))
  expect strings.lines.is_empty() == (text == "Source Text")
  expect finished_table(strings, port(strings, 0)) == wanted.map(new => "{first_cells},{new}\n")
}

test "another language's heading may be spelled like a button" {
  strings = read_strings("id,LT,PL\nONE,RT,RT", none, none, Lexicon(sample.game))
  expect finished_table(strings, port(strings, 0)) == "id,LT,PL\nONE,RT,LPM"
}

test "a first row with a picture isn't passed over as a header" {
  strings = read_strings("KEY,Naciśnij <A>\nTWO,Nic", none, none, Lexicon(sample.game))
  expect strings.lines.size == 2 and finished_table(strings, port(strings, 2)) is none
}

// Returns the table for PC, in a game that has a picture for przycisk A.
fn pc_table(text: Str) -> Text? {
  game = pictured("").setup
  lexicon = Lexicon(game)
  strings = read_strings(text, none, none, lexicon)
  scans = strings.lines.map(line => mentions.scan(line.text, lexicon))
  finished_table(strings, port_all(strings.lines, scans, Map(), game, game.targets[0], lexicon))
}

test "a stray quote in one cell doesn't hide a prompt in another that has two lines" {
  (top, first_note, second_note) = each(("\tnote", "\tnazwa", "\tunik"), ("", "", ""))
  first = each(`Karczma "Pod Dębem"`, `Naciśnij <sprite name="xbox_a">.`)
  text =
    "id\tpl{top}\nTUT_1\t{first}{first_note}\nTUT_2\t\"Uwaga!\nNaciśnij przycisk B.\"{second_note}"
  expect string_table.read(text).lines.map(line => line.id) == ["TUT_1", "TUT_2"]
  expect pc_table(text)
    == text.replace("przycisk B", "klawisz Shift").replace("xbox_a", "key_space")
}

test "a quotation that runs over two rows of tabs is still two lines" {
  text = "DLG_1\t\"Idź tam,\nDLG_2\tnaciśnij przycisk A.\"\nDLG_3\tKarczma \"Pod Dębem\""
  expect string_table.read(text).lines.map(line => line.id) == ["DLG_1", "DLG_2", "DLG_3"]
  expect pc_table(text) == text.replace("przycisk A", "spację")
}

fn steps_so_far() -> Int {
  runtime.read(:test_steps) else panic("a test counts its steps")
}

// Ports a table to every platform, as the page does. Returns PC's export, and the work that it all
// took. That's counted in steps, which don't depend on how fast or busy the machine is.
fn port_and_count(text: Str, game: Setup) -> (Text?, Int) {
  start = steps_so_far()
  lexicon = Lexicon(game)
  strings = read_strings(text, none, none, lexicon)
  scans = strings.lines.map(line => mentions.scan(line.text, lexicon))
  ported = game.targets.map(target => port_all(strings.lines, scans, Map(), game, target, lexicon))
  (finished_table(strings, ported[0]), steps_so_far() - start)
}

fn repeated(words: Text, times: Int) -> Text { List.filled(times, words).join(" ") }

fn table_of(text: Str, lines: Int) -> Text {
  List.filled_by(lines, at => "TUT_{at + 1}={text}").join("\n")
}

table Prompt  | text: Str                              | on_pc: Str? {
  two_buttons | "Przytrzymaj RT i naciśnij przycisk B" | "Przytrzymaj LPM i naciśnij klawisz Shift"
  one_button  | "Naciśnij przycisk A, aby skoczyć"     | "Naciśnij spację, aby skoczyć"
  loose_verb  | "Pociągnij i przytrzymaj RT"           | none
  pronoun     | "Naciśnij przycisk A i przytrzymaj go" | none
  stick       | "Wciśnij też LS"                       | none
}

// Each limit is what the table took at commit 324df86, in millions of steps. A prompt that's ended
// by a comma or by nothing runs on into the next, and so makes one long sentence.
table Load      | prompt: Prompt | end: Str | times: Int | lines: Int | limit: Int {
  two_buttons   | :two_buttons   | "."      | 600        | 1          | 1184
  half_as_long  | :two_buttons   | "."      | 300        | 1          | 308
  twenty_lines  | :two_buttons   | "."      | 100        | 20         | 794
  one_button    | :one_button    | "."      | 600        | 1          | 272
  loose_verbs   | :loose_verb    | "."      | 600        | 1          | 297
  pronouns      | :pronoun       | "."      | 600        | 1          | 497
  sticks        | :stick         | "."      | 600        | 1          | 215
  long_sentence | :two_buttons   | ","      | 100        | 1          | 516
  long_clause   | :stick         | ""       | 100        | 1          | 144
  short_lines   | :one_button    | "."      | 1          | 10000      | 550
}

test "a table of many prompts is ported within its limit on work" {
  set_time_limit(120s)
  load = each(Load.all)
  text = repeated("{load.prompt.text}{load.end}", load.times)
  (exported, steps) = port_and_count(table_of(text, load.lines), sample.game)
  expect exported
    == load.prompt.on_pc.map(new => table_of(repeated("{new}{load.end}", load.times), load.lines))
  expect steps <= load.limit * 1_000_000
}

test "the last sentences of a long line are checked as the first are" {
  set_time_limit(120s)
  start = repeated("Naciśnij przycisk A, aby skoczyć.", 300)
  expect trial("{start} Pociągnij i przytrzymaj RT.", id: "TUT_1").doubted_on() == Target.all
  expect trial("{start} Pociągnij. Przytrzymaj RT.", id: "TUT_1").to(:pc).final
    == "{repeated("Naciśnij spację, aby skoczyć.", 300)} Pociągnij. Przytrzymaj LPM."
}

// Between them, these give each rule and each check something to look for.
table Clause  | text: Str {
  with_verb   | "naciśnij przycisk A"
  lone_verb   | "pociągnij"
  lone_name   | "prawy spust"
  negated     | "nie wolno naciskać przycisku B"
  pronoun     | "naciśnij przycisk A i przytrzymaj go"
  adjective   | "skacz zielonym przyciskiem A"
  stick       | "wciśnij też LS"
  other_side  | "steruj lewą gałką, a celuj prawą"
  label       | "naciśnij L3"
  tagged      | "<b>[Y]</b> <A> \{hero\}"
  picture     | "puść <i>[PICTURE]</i>"
  led_in      | "za pomocą lewej gałki"
  in_a_phrase | "plan B"
}

table Ending | text: Str {
  full_stop  | "."
  comma      | ","
  joined     | " i"
  nothing    | ""
}

type Passage = List<(Clause, Ending)> where 1 <= it.size <= 4

// A rule may compare each of a line's prompts with each other one, which takes four times the work
// if the line is twice as long. One that searches the line again for each pair takes eight times.
test "doubling a line takes less than five times the work, whatever its prompts" (
  passage: Passage,
) {
  set_time_limit(120s)
  var game = drawn_game
  game.targets.truncate(1)  // One platform shows the growth, in a third of the time.
  game.add_lead_in("za pomocą", :genitive)
  game.add_phrase("plan B", "")
  words = passage.map(((clause, ending)) => "{clause.text}{ending.text}").join(" ")
  text = repeated(words.replace("PICTURE", old_name("X", :picture)), 120 / passage.size)
  (_, once) = port_and_count(table_of(text, 1), game)
  (_, twice) = port_and_count(table_of(repeated(text, 2), 1), game)
  expect twice < 5 * once
}
