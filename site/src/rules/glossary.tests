import ./grammar { Form }
import ./helpers { Capitals, Markup, Target, Trial, pc_trial, trial }

// A line of the sample game, in which each of these is a lead-in to the genitive.
fn led(text: Str, lead_ins: [Text]) -> Trial {
  var line = trial(text, id: "TUT_1")
  for words in lead_ins { line.setup.add_lead_in(words, :genitive) }
  line
}

test "a lead-in settles the case of the name after it, on every platform" {
  line = led("Użyj <b>przycisku B</b>.", ["użyj", "z"])
  expect line.to(:pc).final == "Użyj <b>klawisza Shift</b>."
  expect line.to(:playstation).final == "Użyj <b>kółka</b>."
}

test "a lead-in is a whole word" {
  expect led("Nadużyj przycisku B.", ["użyj", "z"]).status(each(Target.pc, :playstation))
    == :question
}

test "a lead-in doesn't give a name a case that it can't be in" {
  ported = led("Użyj przyciskiem B mikstury.", ["użyj", "z"]).to(:playstation)
  expect ported.final == "Użyj kółkiem mikstury." and ported.slots.values()[0].ruling is none
}

test "a lead-in's words don't change, so one that no longer suits needs a look" {
  line = led("Skorzystaj z przycisku A.", ["użyj", "z"])
  expect line.to(:playstation).final == "Skorzystaj z krzyżyka."
  expect line.status(:pc) == :doubt and line.to(:pc).draft.join("") == "Skorzystaj z spacji."
}

test "a lead-in doesn't release a shared button" {
  line = led("Użyj przycisku X albo użyj przycisku Y.", ["użyj", "z"])
  expect line.to(:playstation).final == "Użyj kwadratu albo użyj trójkąta."
  expect line.status(:pc) == :clash
}

test "the lead-in with the most words counts, unless another as long has another case" {
  var line = led("ZA POMOCĄ PRZYCISKU X", ["za pomocą"])
  line.setup.add_lead_in("pomocą", :locative)
  expect line.to(:playstation).final == "ZA POMOCĄ KWADRATU"
  line.setup.add_lead_in("za pomocą", :locative)
  expect line.status(:playstation) == :question
}

test "a shorter lead-in doesn't count where a longer one has a case that the name can't be in" {
  var line = led("Za pomocą przycisku X", ["pomocą"])
  line.setup.add_lead_in("za pomocą", :dative)
  expect line.status(:playstation) == :question
}

test "a lead-in doesn't apply to a symbol or a verb's object" {
  var line =
    led(each("Użyj RT.", "Użyj A.", "Nie musisz naciskać przycisku B."), ["użyj", "naciskać"])
  expect line.to(:playstation) == trial(line.line.text).to(:playstation)
}

test "a lead-in applies after a listed verb whose object the name can't be" {
  expect led("Naciśnij przycisku B.", ["naciśnij"]).to(:playstation).final == "Naciśnij kółka."
}

test "a word that's both a case and a symbol may still be the symbol" {
  var line = pc_trial("Oto Mysz.")
  line.setup.add_lead_in("oto", :nominative)
  expect line.to(:switch).slots.values()[0].roles().map(role => role.form)
    == [Form.nominative, :symbol]
}

test "a lead-in doesn't choose between a control's actions" {
  var line = led("Użyj przycisku B.", ["użyj"])
  line.setup.actions[10].scope = ""
  expect line.to(:pc).slots.values()[0].choices().map(choice => choice.wording.name)
    == ["klawisza Shift", "klawisza Esc"]
  expect line.to(:pc).final is none and line.to(:playstation).final == "Użyj kółka."
}

test "nor between two controls with one spelling, of which just one can be in its case" {
  var line = led("Użyj przycisku B.", ["użyj"])
  line.setup.source.controls[0].forms[:dative] = "przycisku B"
  expect line.to(:playstation).slots.values()[0].choices().map(choice => choice.wording.name)
    == ["krzyżykowi", "kółka"]
}

test "her own answer outranks a lead-in, even once it no longer fits" {
  var line = led("Użyj przycisku Y.", [])
  line.choose(:playstation, "trójkącie")
  line.setup.add_lead_in("użyj", :genitive)
  expect line.to(:playstation).final == "Użyj trójkącie."
  line.setup.actions[5].old_controls = []
  line.setup.actions[4].old_controls.push(line.setup.source.controls[3].id)
  expect line.status(:playstation) == :question
}

test "an approval holds when a lead-in narrows it, and lapses if a reading that she didn't see opens" {
  var first = led("Użyj przycisku B.", []), second = led("Użyj przycisku X.", ["użyj"])
  first.approve(:playstation, "Zrób unik kółkiem.")
  first.setup = second.setup
  second.approve(:playstation, "Przeładuj kwadratem.")
  expect first.status(:playstation) == :approved and second.status(:playstation) == :approved
  first.setup.lead_ins.clear()
  second.setup.lead_ins.clear()
  expect first.to(:playstation).final == "Zrób unik kółkiem."
  expect second.to(:playstation).final is none
}

test "a blank lead-in does nothing" {
  line = led(each("Użyj przycisku B.", "przycisku B", " przycisku B"), ["", " ", "\u{a0}"])
  expect line.to(:playstation) == trial(line.line.text).to(:playstation)
}

test "a lead-in may end in an adverb, or have a word that's also a symbol" {
  (text, words) = each(("Użyj teraz przycisku B", "użyj teraz"), ("A także przycisku B", "a także"))
  expect led(text, [words]).to(:playstation).draft.last() == "kółka"
}

// What stands after a word, and whether it may stand inside a lead-in, or between one and a name.
table Between | text: Str        | joins_words: Bool | reaches_name: Bool {
  space       | " "              | true              | true
  spaces      | " \t\u{a0}"      | true              | true
  tag         | " <i>"           | false             | true
  entity      | "&nbsp;"         | false             | true
  adverbs     | " znowu 2 razy " | false             | true
  line_break  | "\n"             | false             | false
  escape      | `\n`             | false             | false
  comma       | ", "             | false             | false
  word        | " tego "         | false             | false
}

test "a lead-in has only spaces inside it, and reaches a name as a verb does" (
  inside: Between,
  after: Between,
  markup: Markup,
  in_line: Capitals,
  in_entry: Capitals,
) {
  set_time_limit(120s)
  text = "Za{inside.text}pomocą{after.text}{markup.round("przycisku X")}"
  line = led(in_line.apply(text).replace(`\N`, `\n`), [in_entry.apply("za  pomoca\u{328}")])
  forms = line.to(:playstation).slots.values()[0].roles().map(role => role.form)
  expect forms.size == if inside.joins_words and after.reaches_name { 1 } else { 2 }
  expect forms[0] == :genitive
}

// The phrases "A", for dialogue, and "oś Y", with the lead-in "użyj".
fn phrased(text: Str, id: Str = "DLG_1") -> Trial {
  var line = led(text, ["użyj"])
  line.line.id = id
  line.setup.add_phrase("A", "DLG_")
  line.setup.add_phrase("oś Y", "")
  line
}

test "a phrase frees a mention in the lines whose identifier fits" {
  text = "A teraz naciśnij przycisk B."
  expect phrased(text).to(:switch).final == "A teraz naciśnij przycisk A."
  expect phrased(text, id: each("TUT_1", "dlg_1", "X_DLG_1")).status(:switch) == :question
  expect phrased("Odwróć oś Y", id: each("TUT_1", "DLG_2")).status(:switch) == :unchanged
  expect phrased("Odwróć oś X").status(:switch) == :question
}

test "a phrase doesn't free a longer name, or a symbol in brackets" {
  expect phrased("Skacz przyciskiem A.").to(:switch).final == "Skacz przyciskiem B."
  expect phrased("[A] Dalej").to(:switch).final == "[B] Dalej"
}

test "a letter after a listed verb or a lead-in still waits" {
  expect phrased(each("Naciśnij B lub A.", "Użyj A.")).status(:switch) == :question
}

// The phrases "A", for dialogue, and "przycisk Y w windzie", with no lead-in.
fn in_dialogue(text: Str) -> Trial {
  var line = trial(text, id: "DLG_1")
  line.setup.add_phrase("A", "DLG_")
  line.setup.add_phrase("przycisk Y w windzie", "")
  line
}

test "a letter waits after a word for button, even one that's part of another name" {
  text = each(
    "Skacz przyciskiem <b>A</b>.",
    "Skacz przyciskiem&nbsp;A.",
    "Użyj klawisza A.",
    "Skacz przyciskiem B lub A.",
  )
  expect in_dialogue(text).status(each(Target.all)) == :question
}

test "a word for button doesn't stop a phrase that it's inside, after, or a sentence away from" {
  text = each(
    "Widzisz ten przycisk? A teraz idź.",
    "A gdzie ten klawisz?",
    "Przycisk Y w windzie nie działa.",
    "A – Dalej",
  )
  expect in_dialogue(text).status(each(Target.all)) == :unchanged
}

test "every case of przycisk and klawisz stops a phrase, and no other word does" {
  set_time_limit(120s)
  (stem, endings, stops) = each(
    ("przycisk", "|u|owi|iem|i|ów|om|ami|ach", true),
    ("klawisz", "|a|owi|em|u|e|y|ów|om|ami|ach", true),
    ("przycisk", "a|ać|aj|owy|_1", false),
    ("klawisz", "owy|owiec", false),
    ("", `guzik|klawiatura|{przycisk}|nieprzycisk`, false),
  )
  capitals = each(Capitals.all)
  for ending in endings.split('|') {
    line = in_dialogue(capitals.apply("Oto {stem}{ending}, za 1.5 s A"))
    expect line.status(:switch) == if stops { :question } else { :unchanged }
  }
}

test "przyciskać doesn't stop a phrase as przyciski does, though a label after it needs a look" {
  target = each(Target.all)
  expect in_dialogue("Przestań przyciskać, A potem odejdź.").status(target) == :unchanged
  expect in_dialogue("Zostaw te przyciski, A potem odejdź.").status(target) == :question
  expect in_dialogue("Zacznij przyciskać L3.").status(target) == :doubt
}

test "only a word for button that's inside this very phrase is let off" {
  (text, words, is_freed) = each(
    ("Ten klawisz to A", "klawisz to A", true),
    ("Ten klawisz to A", "to A", false),
    ("Przycisk czy klawisz to A", "klawisz to A", false),
    ("Skacz przyciskiem B lub A", "przyciskiem B lub A", true),
    ("Skacz przyciskiem B lub A", "B lub A", false),
    ("Zły klawisz. No i A", "klawisz. No i A", true),
    ("Przycisk Y w windzie, no i A", "no i A", false),
  )
  var line = in_dialogue(text)
  line.setup.phrases[0].words = words
  expect (line.to(:switch).draft.last() == "A" and line.to(:switch).final is not none) == is_freed
}

// Where a lone A stands, and whether the phrase "A" then applies to it.
table Place        | text: Str                | is_freed: Bool {
  alone            | "A"                      | true
  before_a_verb    | "A teraz puść linę"      | true
  next_sentence    | "Puść linę. A potem?"    | true
  after_a_verb     | "Naciśnij B lub A."      | false
  next_clause      | "Puść linę, A potem"     | false
  past_a_decimal   | "Puść za 1.5 s A"        | false
  after_a_lead_in  | "Użyj A."                | false
  in_its_reach     | "Użyj teraz <b>A</b>."   | false
  out_of_its_reach | "Użyj planu A."          | true
  bracketed_prose  | "[No i co? A niech to!]" | false
  nested           | "[ [RT] i A ]"           | false
  between_brackets | "[RT] A potem [LT]"      | true
  between_tags     | "[i]A[/i] potem"         | true
  unclosed_bracket | "[ A potem"              | true
}

test "a phrase stops at brackets, a lead-in's words and an earlier verb" {
  place = each(Place.all)
  line = phrased(place.text)
  last = line.scan().pieces.find_last_where(piece => piece.text == "A") else panic("each has one")
  slot = line.to(:switch).slots[last]
  expect (slot.wording()?.name == "A") == place.is_freed
  expect (slot.open == slot.all) == not place.is_freed
}

test "a phrase frees each name that's wholly inside it, and no other" {
  (words, wanted) = each(
    ("plan a i PRZYCISK b", some("Plan A i przycisk B znikły")),
    ("A i przycisk", some("Plan A i przycisk A znikły")),
    ("plan A i przycisk B znikł", none),
    ("lan A", none),
    ("B znikły", none),
    ("", none),
  )
  var line = trial("Plan A i przycisk B znikły")
  line.setup.add_phrase(words, "")
  expect line.to(:switch).final == wanted
}

test "a phrase has only spaces inside it" (inside: Between, in_entry: Capitals) {
  var line = trial("Odwróć oś{inside.text}Y")
  line.setup.add_phrase(in_entry.apply("oś Y"), "")
  expect line.status(:switch) == if inside.joins_words { :unchanged } else { :question }
}

test "her own answer outranks a phrase" {
  var line = trial("Odwróć oś Y")
  line.choose(:switch, "X")
  line.setup.add_phrase("oś Y", "")
  expect line.to(:switch).final == "Odwróć oś X"
}

test "a phrase releases a shared button, but not a pressed stick" {
  var line = trial("Oś X i oś Y")
  expect line.status(:pc) == :clash
  for words in ["oś X", "oś Y", "lewą gałkę"] { line.setup.add_phrase(words, "") }
  expect line.status(:pc) == :unchanged
  line.line.text = "Lewą gałkę wciśnij"
  expect line.doubted_on() == Target.all
}

test "an approval outlasts a phrase only if she saw that the name might be no button" {
  (text, words, holds) = each(("Oś Y", "oś Y", true), ("Oto przycisk Y", "przycisk Y", false))
  var line = trial(text)
  line.approve(:switch, "Moje słowa")
  line.setup.add_phrase(words, "")
  expect (line.to(:switch).final is not none) == holds
  line.approve(:switch, "Nowe słowa")
  line.setup.phrases.clear()
  expect line.to(:switch).final is none
}

// The model builds a line from sentences whose parts it knows, and gives each mention the answer
// that the rules call for. So it needs none of the code that matches an entry.
table Opening | words: Str  | is_verb: Bool {
  button_word | "klawiszem" | false
  nothing     | ""          | false
  noun        | "pomocą"    | false
  preposition | "za pomocą" | false
  adverb      | "teraz"     | false
  verb        | "naciskać"  | true
}

table Named  | text: Str        | cases: List<Form> {
  button     | "przycisku X"    | [:genitive, :locative]
  rival      | "przycisk Y"     | [:nominative, :accusative]
  stick      | "prawej gałce"   | [:dative, :locative]
  other_name | "lewym drążkiem" | [:instrumental]
  letter     | "A"              | []
}

data Sentence { opening: Opening, named: Named, markup: Markup, is_answered: Bool }
type Sentences = List<Sentence> where it.size <= 3
type LeadIns = List<(Opening, Case)> where it.size <= 4
type Phrases = List<Named> where it.size <= 2

// Returns which of a mention's meanings she would choose, or none if no entry applies.
fn model_answer(
  meanings: [Meaning],
  sentence: Sentence,
  lead_ins: LeadIns,
  phrases: Phrases,
) -> List<Meaning>? {
  whole = lead_ins.filter(entry => entry.0 != :nothing and entry.0 == sentence.opening)
  shorter = lead_ins.filter(entry => entry.0 == :noun and sentence.opening == :preposition)
  met = (if whole.is_empty() { shorter } else { whole }).map(entry => entry.1)
  if met.is_empty() {
    is_stopped = sentence.opening.is_verb or sentence.opening == :button_word
    if not phrases.has(sentence.named) or is_stopped { return none }
    return [Meaning.ordinary_word]
  }

  is_object = sentence.opening.is_verb and sentence.named.cases.has(:accusative)
  if is_object or met.any(form => form != met[0]) or not sentence.named.cases.has(met[0]) {
    return none
  }

  meanings.filter(meaning => meaning is :button(role) and role.form == met[0])
}

test "with any entries, a line is ported as if she had given each of their answers herself" (
  sentences: Sentences,
  lead_ins: LeadIns,
  phrases: Phrases,
  target: Target,
) {
  set_time_limit(120s)
  text =
    sentences.map(part => "{part.opening.words} {part.markup.round(part.named.text)}.").join(" ")
  var taught = trial(text), answered = trial(text)
  for (opening, form) in lead_ins { taught.setup.add_lead_in(opening.words, form) }
  for named in phrases { taught.setup.add_phrase(named.text, "") }

  scan = answered.scan()
  slots = answered.to(target).slots
  for at, sentence in sentences {
    place = scan.mentions[at].at
    meanings = slots[place].all.map(reading => reading.meaning)
    if sentence.is_answered {
      taught.decisions.answers[scan.offset_of(place)] = meanings.last_items(1)
      answered.decisions.answers[scan.offset_of(place)] = meanings.last_items(1)
    } else if model_answer(meanings, sentence, lead_ins, phrases) is some(answer) {
      answered.decisions.answers[scan.offset_of(place)] = answer
    }
  }

  (got, wanted) = (taught.to(target), answered.to(target))
  expect got.slots.values().map(slot => slot.open) == wanted.slots.values().map(slot => slot.open)
  expect (got.final, got.clash, got.doubts) == (wanted.final, wanted.clash, wanted.doubts)
}
