import ./grammar { Form }
import ./helpers { Capitals, Markup, Target, Trial, pc_trial, trial }
import ./porting { Status }

// A line of the sample game, in which each of these is a lead-in to the genitive.
fn led(text: Str, lead_ins: [Text]) -> Trial {
  var line = trial(text, id: "TUT_1")
  for words in lead_ins { line.setup.add_lead_in(words, :genitive) }
  line
}

fn status(line: Trial, target: Target) -> Status { line.to(target).status(line.line) }

test "a lead-in settles the case of the name after it, on every platform" {
  line = led("Użyj <b>przycisku B</b>.", ["użyj", "z"])
  expect line.to(:pc).final == "Użyj <b>klawisza Shift</b>."
  expect line.to(:playstation).final == "Użyj <b>kółka</b>."
}

test "a lead-in is a whole word" {
  expect status(led("Nadużyj przycisku B.", ["użyj", "z"]), each(Target.pc, :playstation))
    == :question
}

test "a lead-in doesn't give a name a case that it can't be in" {
  ported = led("Użyj przyciskiem B mikstury.", ["użyj", "z"]).to(:playstation)
  expect ported.final == "Użyj kółkiem mikstury." and ported.slots.values()[0].ruling is none
}

test "a lead-in's words don't change, so one that no longer suits needs a look" {
  line = led("Skorzystaj z przycisku A.", ["użyj", "z"])
  expect line.to(:playstation).final == "Skorzystaj z krzyżyka."
  expect status(line, :pc) == :doubt and line.to(:pc).draft.join("") == "Skorzystaj z spacji."
}

test "a lead-in doesn't release a shared button" {
  line = led("Użyj przycisku X albo użyj przycisku Y.", ["użyj", "z"])
  expect line.to(:playstation).final == "Użyj kwadratu albo użyj trójkąta."
  expect status(line, :pc) == :clash
}

test "the lead-in with the most words counts, unless another as long has another case" {
  var line = led("ZA POMOCĄ PRZYCISKU X", ["za pomocą"])
  line.setup.add_lead_in("pomocą", :locative)
  expect line.to(:playstation).final == "ZA POMOCĄ KWADRATU"
  line.setup.add_lead_in("za pomocą", :locative)
  expect status(line, :playstation) == :question
}

test "a shorter lead-in doesn't count where a longer one has a case that the name can't be in" {
  var line = led("Za pomocą przycisku X", ["pomocą"])
  line.setup.add_lead_in("za pomocą", :dative)
  expect status(line, :playstation) == :question
}

test "a lead-in doesn't apply to a symbol or a verb's object" {
  var line =
    led(each("Użyj RT.", "Użyj A.", "Nie musisz naciskać przycisku B."), ["użyj", "naciskać"])
  expect line.to(:playstation) == trial(line.line.text).to(:playstation)
}

test "a lead-in applies after a listed verb whose object the name can't be" {
  expect led("Naciśnij przycisku B.", ["naciśnij"]).to(:playstation).final == "Naciśnij kółka."
}

test "a word that's both a case and a symbol may still be the symbol" {
  var line = pc_trial("Oto Mysz.")
  line.setup.add_lead_in("oto", :nominative)
  expect line.to(:switch).slots.values()[0].roles().map(role => role.form)
    == [Form.nominative, :symbol]
}

test "a lead-in doesn't choose between a control's actions" {
  var line = led("Użyj przycisku B.", ["użyj"])
  line.setup.actions[10].scope = ""
  expect line.to(:pc).slots.values()[0].choices().map(choice => choice.wording.name)
    == ["klawisza Shift", "klawisza Esc"]
  expect line.to(:pc).final is none and line.to(:playstation).final == "Użyj kółka."
}

test "nor between two controls with one spelling, of which just one can be in its case" {
  var line = led("Użyj przycisku B.", ["użyj"])
  line.setup.source.controls[0].forms[:dative] = "przycisku B"
  expect line.to(:playstation).slots.values()[0].choices().map(choice => choice.wording.name)
    == ["krzyżykowi", "kółka"]
}

test "her own answer outranks a lead-in, even once it no longer fits" {
  var line = led("Użyj przycisku Y.", [])
  line.choose(:playstation, "trójkącie")
  line.setup.add_lead_in("użyj", :genitive)
  expect line.to(:playstation).final == "Użyj trójkącie."
  line.setup.actions[5].old_controls = []
  line.setup.actions[4].old_controls.push(line.setup.source.controls[3].id)
  expect status(line, :playstation) == :question
}

test "an approval holds when a lead-in narrows it, and lapses if a reading that she didn't see opens" {
  var first = led("Użyj przycisku B.", []), second = led("Użyj przycisku X.", ["użyj"])
  first.approve(:playstation, "Zrób unik kółkiem.")
  first.setup = second.setup
  second.approve(:playstation, "Przeładuj kwadratem.")
  expect status(first, :playstation) == :approved and status(second, :playstation) == :approved
  first.setup.lead_ins.clear()
  second.setup.lead_ins.clear()
  expect first.to(:playstation).final == "Zrób unik kółkiem."
  expect second.to(:playstation).final is none
}

test "a blank lead-in does nothing" {
  line = led(each("Użyj przycisku B.", "przycisku B", " przycisku B"), ["", " ", "\u{a0}"])
  expect line.to(:playstation) == trial(line.line.text).to(:playstation)
}

test "a lead-in may end in an adverb, or have a word that's also a symbol" {
  (text, words) = each(("Użyj teraz przycisku B", "użyj teraz"), ("A także przycisku B", "a także"))
  expect led(text, [words]).to(:playstation).draft.last() == "kółka"
}

// What stands after a word, and whether it may stand inside a lead-in, or between one and a name.
table Between | text: Str        | joins_words: Bool | reaches_name: Bool {
  space       | " "              | true              | true
  spaces      | " \t\u{a0}"      | true              | true
  tag         | " <i>"           | false             | true
  entity      | "&nbsp;"         | false             | true
  adverbs     | " znowu 2 razy " | false             | true
  line_break  | "\n"             | false             | false
  escape      | `\n`             | false             | false
  comma       | ", "             | false             | false
  word        | " tego "         | false             | false
}

test "a lead-in has only spaces inside it, and reaches a name as a verb does" (
  inside: Between,
  after: Between,
  markup: Markup,
  in_line: Capitals,
  in_entry: Capitals,
) {
  set_time_limit(120s)
  text = "Za{inside.text}pomocą{after.text}{markup.round("przycisku X")}"
  line = led(in_line.apply(text).replace(`\N`, `\n`), [in_entry.apply("za  pomoca\u{328}")])
  forms = line.to(:playstation).slots.values()[0].roles().map(role => role.form)
  expect forms.size == if inside.joins_words and after.reaches_name { 1 } else { 2 }
  expect forms[0] == :genitive
}
