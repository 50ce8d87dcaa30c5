import ./helpers { Target, Trial, pc_trial, trial }
import ./presets
import ./sample

fn scanned(line: Str) -> Scan { scan(line, Lexicon(presets.new_setup(:xbox))) }

fn first_mention(line: Str) -> Mention { scanned(line).mentions[0] }

test "a verb reaches its object past adverbs, counts and markup" {
  line = each(
    "Naciśnij przycisk A",
    "Naciśnij szybko dwa razy <b>przycisk A</b>",
    `Naciśnij {n} razy [A]`,
  )
  expect first_mention(line).verb?.at == 0
}

test "a verb doesn't reach past other words or a break" {
  expect first_mention(each("Puść linę przyciskiem A", "Puść. Przycisk A", `Puść\nPrzycisk A`)).verb
    is none
}

test "a negation is only certain right before the verb" {
  expect first_mention("Nie naciskaj RT").verb?.negations == [true]
  expect first_mention("Nie musisz naciskać RT").verb?.negations == [false, true]
  expect first_mention("Nie czekaj, naciśnij RT").verb?.negations == [false]
}

test "a negation doesn't reach past a colon" {
  expect trial("Nie zwlekaj: naciśnij przycisk A.").to(:pc).final == "Nie zwlekaj: naciśnij spację."
}

test "a decimal number doesn't part a verb from its negation" {
  number = each("2", "1.5", "1,5")
  expect trial("Nie musisz przez {number} s pociągać prawego spustu").to(:pc).final
    == "Nie musisz przez {number} s klikać lewym przyciskiem myszy"
}

test "a lone letter may not be a button" {
  expect first_mention(each("A teraz uciekaj", "Czas na plan B")).may_be_ordinary
}

test "a letter after a verb or in brackets is a button" {
  expect not first_mention(each("Naciśnij A", "[A] Skok", "Strzał: RT")).may_be_ordinary
}

test "a name starts a sentence after the end of another, but not after a comma" {
  expect first_mention("Uwaga! <b>RT</b>").starts_sentence
  expect not first_mention("Uwaga, RT").starts_sentence
}

table Joiner | text: Str {
  plus       | "+"
  slash      | "/"
  spaced     | " + "
  unbroken   | "\u{a0}/\u{a0}"
}

table Key     | text: Str {
  letter      | "A"
  two_letters | "RT"
  picture     | "☰"
  name        | "przycisk\u{a0}B"
}

test "in brackets, any list of buttons is found, and none may be an ordinary word" (
  first: Key,
  others: List<(Joiner, Key)>,
) {
  list = others.map(((joiner, key)) => "{joiner.text}{key.text}").join("")
  found = scanned("[{first.text}{list}] Dalej")
  expect found.mentions.map(mention => found.pieces[mention.at].text)
    == ["{first.text}"] + others.map(((_, key)) => "{key.text}")
  expect found.mentions.all(mention => not mention.may_be_ordinary)
}

test "a button beside an unknown one in brackets is never passed over in silence" (
  key: Key,
  joiner: Joiner,
  is_first: Bool,
) {
  (left, right) = if is_first { (key.text, "L3") } else { ("L3", key.text) }
  found = scanned("[{left}{joiner.text}{right}] Dalej")
  expect found.mentions.size + found.doubts.size > 0
}

test "a lone letter among other words may be one of them, in brackets or not" {
  (opening, closing) = each(("", ""), ("[", "]"), ("[<i>", "</i>]"), ("(", ")"), ("[RT] [", "]"))
  words = each("A niech to!", "A, to ty", "Czas na plan B")
  expect scanned("{opening}{words}{closing}").mentions.last()?.may_be_ordinary == true
}

test "a closing tag or a path isn't a list of buttons" {
  expect scanned(each("[B]Uwaga[/B]", "[img=icons/RT]", "[input/RT]")).mentions.is_empty()
}

test "buttons that share a pair of brackets are ported" {
  expect trial("[LT/RT] Zmień zakładkę").to(:playstation).final == "[L2/R2] Zmień zakładkę"
  expect trial("Naciśnij [A+B]").to(:pc).final == "Naciśnij [Spacja+Shift]"
}

test "a word that opens a remark in brackets isn't taken for a button" {
  var line = trial("[A co z nagrodą?]")
  expect line.to(:pc).final is none
  line.choose(:pc, "A")
  expect line.to(:pc).final == "[A co z nagrodą?]"
}

test "a key is found in a line of capitals" {
  expect pc_trial("PRZYTRZYMAJ SHIFT, ABY BIEC").to(:switch).final == "PRZYTRZYMAJ A, ABY BIEC"
}

test "with no verb, a key in capitals may be a variable or a word, so she's asked" {
  var line = pc_trial("[SHIFT] Unik")
  expect line.status(:switch) == :question
  line.choose(:switch, "A")
  expect line.to(:switch).final == "[A] Unik"
}

// A game from PC with more keys. On PlayStation, E is kwadrat, W is kółko and the others are
// trójkąt.
fn with_keys(text: Str) -> Trial {
  var line = pc_trial(text)
  line.setup.actions.retain(action => action.name != "Interact")
  for letter in ["I", "O", "U", "W", "Z", "X", "A"] {
    control = presets.new_control(edit line.setup, "klawisz {letter}")
    line.setup.source.controls.push(control)
    line.setup.add_action([control.id])
    action = line.setup.last_id
    edit target = line.setup.targets[Int(Target.playstation)]
    target.bind(action, sample.with_symbol(target, if letter == "W" { "○" } else { "△" }))
  }

  line
}

test "she's asked about a one-letter word after a verb, and may say that it's no button" {
  (text, letter, wanted) = each(
    ("NACIŚNIJ I PRZYTRZYMAJ KLAWISZ E", "I", "NACIŚNIJ I PRZYTRZYMAJ KWADRAT"),
    ("PRZYTRZYMAJ W POWIETRZU KLAWISZ E", "W", "PRZYTRZYMAJ W POWIETRZU KWADRAT"),
  )
  var line = with_keys(text)
  expect line.status(:playstation) == :question
  line.choose(:playstation, letter)
  expect line.to(:playstation).final == wanted
}

test "so is she about an X after a number, on every platform" {
  (text, wanted) = each(
    ("NACIŚNIJ 2 X PRZYCISK B", "NACIŚNIJ 2 X KLAWISZ SHIFT"),
    ("Naciśnij 2 X przycisk B", "Naciśnij 2 X klawisz Shift"),
  )
  var line = trial(text)
  for target in Target.all { expect line.status(target) == :question }
  line.choose(:pc, "X")
  expect line.to(:pc).final == wanted
}

test "a word or a bracket parts an X from its number, but a space's code doesn't" {
  expect trial("Naciśnij 2 razy X.").to(:playstation).final == "Naciśnij 2 razy □."
  expect trial("Naciśnij 2 (X).").to(:playstation).final == "Naciśnij 2 (□)."
  expect trial("Naciśnij 2&nbsp;X przycisk B.").status(:playstation) == :question
}

test "any other letter after a verb is still a button" {
  (text, wanted) = each(
    ("NACIŚNIJ I, ABY OTWORZYĆ", "NACIŚNIJ △, ABY OTWORZYĆ"),
    ("NACIŚNIJ [I] TERAZ", "NACIŚNIJ [△] TERAZ"),
    ("Przytrzymaj W podczas biegu.", "Przytrzymaj ○ podczas biegu."),
  )
  expect with_keys(text).to(:playstation).final == wanted
  expect trial("NACIŚNIJ A ABY SKOCZYĆ").to(:playstation).final == "NACIŚNIJ ✕ ABY SKOCZYĆ"
}

// What stands between a letter and its neighbor, and whether they're then still side by side.
table Between   | text: Str             | is_close: Bool {
  space         | " "                   | true
  spaces        | "\u{a0} \t"           | true
  line_break    | "\n"                  | true
  entity        | "&nbsp;"              | true
  escaped_space | `\u00a0`              | true
  tags          | "</i> [color=red]<u>" | true
  variable      | ` {n} `               | false
  quote         | " „"                  | false
  adverb        | " razy "              | false
}

table Before | text: Str | is_number: Bool {
  digit      | "2"       | true
  digits     | "10"      | true
  adverb     | "SZYBKO"  | false
  spelled    | "DWA"     | false
}

table After        | text: Str     | is_capitals: Bool {
  capitals         | "POWIETRZU"   | true
  polish           | "ŻÓŁĆ"        | true
  name             | "KLAWISZEM E" | true
  lower_case       | "podczas"     | false
  capitalized      | "Żółć"        | false
  lower_case_name  | "klawiszem E" | false
  number           | "3"           | false
  bracketed_button | "[E]"         | false
  nothing          | ""            | false
}

test "after a verb, a bare letter is in doubt just if it may be a word there, and no other mention is" (
  before: Before,
  first_gap: Between,
  second_gap: Between,
  after: After,
) {
  set_time_limit(120s)
  lexicon = Lexicon(with_keys("").setup)
  for letter in ["I", "O", "U", "W", "Z", "X", "A", "E"] {
    may_be_word = match letter {
      "X" => before.is_number and first_gap.is_close
      "A" | "E" => false
      else => after.is_capitals and second_gap.is_close
    }

    for written in ["{letter}", "[{letter}]", "KLAWISZ {letter}"] {
      line = "NACIŚNIJ {before.text}{first_gap.text}{written}{second_gap.text}{after.text}"
      mention = scan(line, lexicon).mentions[0]
      if mention.verb is none { continue }
      expect mention.may_be_ordinary == (may_be_word and written == letter)
    }
  }
}

test "a letter is in doubt in a prompt that's in brackets, and however she typed its symbol" {
  var line = with_keys(each("NACIŚNIJ I PRZYTRZYMAJ", "[NACIŚNIJ I PRZYTRZYMAJ]"))
  key = sample.with_symbol(line.setup.source, "I")
  symbol = each("I", "i")
  line.setup.source.change_control(key, control => control.set_form(:symbol, symbol))
  expect line.status(:playstation) == :question
}
