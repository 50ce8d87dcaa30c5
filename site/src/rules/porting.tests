import ./helpers { Target, pc_trial, trial }
import ./sample

test "swapped buttons are each replaced once" {
  expect trial("Skacz przyciskiem A, unikaj przyciskiem B. [A] [B] [A]").to(:switch).final
    == "Skacz przyciskiem B, unikaj przyciskiem A. [B] [A] [B]"
}

type Picks = List<u8> where it.size <= 500

test "swapping twice gives back the line" (picks: Picks) {
  set_time_limit(120s)
  phrases = [
    "Naciśnij przycisk A",
    "przyciskiem B",
    "[X]",
    "PRZYCISKU Y",
    `{A}`,
    "<b>",
    "i",
    "nie",
    "%d",
    ".",
  ]
  drawn = picks.map(pick => phrases[Int(pick) % phrases.size]).join(" ")
  text = "{drawn} [B]{"</b>".repeat(drawn.count("<b>"))}"
  swapped = trial(text).to(:switch).final else panic("nothing here has to wait")
  expect swapped != text
  expect trial(swapped).to(:switch).final == text
}

test "a line's identifier decides which action a button is" {
  expect trial("Naciśnij przycisk A").to(:pc).final == "Naciśnij spację"
  expect trial("Naciśnij przycisk A", id: "MENU_OK").to(:pc).final == "Naciśnij klawisz Enter"
}

test "placeholders and markup stay where they were" {
  expect trial(`{hero}, pociągnij %d razy <b>prawy spust</b>!\n`).to(:pc).final
    == `{hero}, kliknij %d razy <b>lewym przyciskiem myszy</b>!\n`
}

test "a new word that would add a placeholder makes the line wait" {
  var line = trial("Skacz przyciskiem A")
  line.setup.targets[0].controls[0].forms[:instrumental] = "%spacją"
  expect line.to(:pc).final is none
}

test "an unclear form waits only on the platforms where it matters" {
  line = trial("Trzymaj kciuk na przycisku A")
  expect line.to(:pc).final == "Trzymaj kciuk na spacji"
  expect line.to(:playstation).final is none
}

test "one answer holds on every platform" {
  var line = trial("Kciuk na prawej gałce")
  expect line.to(:switch).final is none
  line.choose(:playstation, "prawym drążku")
  expect line.to(:switch).final == "Kciuk na prawym drążku"
}

test "each of two like mentions has its own answer" {
  var line = trial("Przycisk A to skok, więc znajdź przycisk A")
  line.choose(:pc, "Spacja")
  expect line.to(:pc).final is none
  line.choose(:pc, "spację")
  expect line.to(:pc).final == "Spacja to skok, więc znajdź spację"
}

test "an answer stays with its mention when an earlier name comes or goes" {
  var line = trial("Skacz przyciskiem B albo znajdź przycisk A")
  line.choose(:pc, "spację")
  expect line.decisions.answers.keys() == ["Skacz przyciskiem B albo znajdź ".size]
  line.setup.source.controls.retain(control => control.name() != "przycisk B")
  expect line.to(:pc).draft.join("") == "Skacz przyciskiem B albo znajdź spację"
}

test "an answer doesn't settle more than it was asked" {
  var line = trial("Przycisk A")
  line.setup.actions[9].scope = ""
  line.choose(:switch, "Przycisk B")
  expect line.to(:switch).final == "Przycisk B"
  expect line.to(:pc).slots.values()[0].choices().map(choice => choice.wording.name)
    == ["Spacja", "Spację"]
}

test "an answer about an action that has gone counts for nothing" {
  var line = trial("Przycisk A")
  line.choose(:pc, "Spacja")
  line.setup.actions.retain(action => action.name != "Jump")
  expect line.to(:pc).final is none
  expect line.to(:pc).gaps() is [:no_action(_)]
}

test "any mention can be declared an ordinary word" {
  var line = trial("Przycisk A w windzie")
  line.decisions.answers[0] = [:ordinary_word]
  expect line.to(:pc).final == "Przycisk A w windzie"
}

test "a line waits where two of its buttons have become one" {
  line = trial("Przeładuj przyciskiem X, otwórz przyciskiem Y")
  expect line.to(:pc).clash is not none and line.to(:pc).final is none
  expect line.to(:playstation).final == "Przeładuj kwadratem, otwórz trójkątem"
}

test "naming one button twice is no clash" {
  expect trial("[X] Przeładuj przyciskiem X").to(:pc).final == "[E] Przeładuj klawiszem E"
}

test "her own wording finishes a line, on its platform alone" {
  var line = trial("[X] Przeładuj [Y] Otwórz")
  expect line.status(:pc) == :clash
  line.approve(:pc, "[E] Przeładuj lub otwórz")
  expect line.to(:pc).final == "[E] Przeładuj lub otwórz"
  expect line.status(:pc) == :approved
  expect line.to(:switch).final == "[Y] Przeładuj [X] Otwórz"
}

test "her own wording can't lose, change or reorder a placeholder" {
  var line = trial("[A] %s %d")
  line.approve(:pc, each("[Spacja] %s", "[Spacja] %s %i", "[Spacja] %d %s", "[Spacja] %s %d %d"))
  expect line.to(:pc).final is none
}

test "an approval lapses when its action moves to another control" {
  var line = trial("Skacz przyciskiem A")
  line.approve(:pc, "Hop, spacją!")
  line.setup.targets[0].bindings[line.setup.actions[2].id] =
    sample.with_symbol(line.setup.targets[0], "Q")
  expect line.to(:pc).final is none
  expect line.to(:pc).draft.join("") == "Skacz klawiszem Q"
}

test "an approval lapses when its button loses one of two actions" {
  var line = trial("Naciśnij przycisk A")
  line.setup.actions[9].scope = ""
  line.approve(:pc, "Naciśnij spację")
  expect line.to(:pc).final == "Naciśnij spację"
  line.setup.actions.retain(action => action.name != "Jump")
  expect line.to(:pc).final is none
  expect line.to(:pc).draft.join("") == "Naciśnij klawisz Enter"
}

test "an approval lapses when its line loses a mention" {
  var line = trial("Skacz przyciskiem A")
  line.approve(:pc, "Hop, spacją!")
  line.setup.source.controls.retain(control => control.name() != "przycisk A")
  expect line.to(:pc).final is none
}

test "an approval lapses when its line gains a mention" {
  var line = trial("Użyj krzyżaka")
  line.approve(:pc, "Użyj krzyżaka")
  expect line.to(:pc).final == "Użyj krzyżaka"
  line.setup.source.controls[0].set_form(:nominative, "krzyżak")
  expect line.to(:pc).final is none
}

test "an approval outlasts an answer that's given on another platform" {
  var line = trial("Kciuk na prawej gałce")
  line.approve(:switch, "Kciuk na drążku")
  line.choose(:playstation, "prawym drążku")
  expect line.to(:switch).final == "Kciuk na drążku"
}

test "a prompt in square brackets is rewritten, and one that looks like a tag is held back" {
  expect trial("[Wciśnij przycisk A, aby pominąć]").to(:pc).final == "[Wciśnij spację, aby pominąć]"
  tag = each("<Naciśnij przycisk A>", `<sprite name="RT">`)
  expect trial(tag).to(:pc).doubts == [Doubt.hidden_name(tag)]
}

test "a saved answer and approval still hold, on a line that would need a look" {
  var line = trial("Znajdź przycisk A i przytrzymaj go.")
  jump = `{"button":{"old_control":11,"action":25,"form":"accusative"}}`
  saved = `{"answers":[[8,[JUMP]]],"approvals":[[34,{"text":"Znajdź spację i przytrzymaj ją.",`
    + `"basis":[[8,[{"meaning":JUMP,"outcome":{"worded":{"name":"spację"}}}]]]}]]}`
  line.decisions = json.decode<Decisions>(saved.replace("JUMP", jump))
  expect line.to(:pc).final == "Znajdź spację i przytrzymaj ją."
  expect line.to(:pc).draft.join("") == "Znajdź spację i przytrzymaj go."
}

test "every branch of an ICU select is ported, and its selectors stay" {
  expect trial(`{g, select, Male {[A]} Female {[A]} other {[A]}}`).to(:pc).final
    == `{g, select, Male {[Spacja]} Female {[Spacja]} other {[Spacja]}}`
  expect trial(`{side, select, none {[A]} RT {[A]}}`).to(:pc).draft.join("")
    == `{side, select, none {[Spacja]} RT {[Spacja]}}`
}

test "a variable with a dotted name stays as it is" {
  expect trial("Klawisz: %input.RT%").to(:pc).final == "Klawisz: %input.RT%"
}

test "buttons that share a pair of brackets are ported" {
  expect trial("[LT/RT] Zmień zakładkę").to(:playstation).final == "[L2/R2] Zmień zakładkę"
  expect trial("Naciśnij [A+B]").to(:pc).final == "Naciśnij [Spacja+Shift]"
}

test "a word that opens a remark in brackets isn't taken for a button" {
  var line = trial("[A co z nagrodą?]")
  expect line.to(:pc).final is none
  line.choose(:pc, "A")
  expect line.to(:pc).final == "[A co z nagrodą?]"
}

test "a key is found in a line of capitals" {
  expect pc_trial("PRZYTRZYMAJ SHIFT, ABY BIEC").to(:switch).final == "PRZYTRZYMAJ A, ABY BIEC"
}

test "with no verb, a key in capitals may be a variable or a word, so she's asked" {
  var line = pc_trial("[SHIFT] Unik")
  expect line.status(:switch) == :question
  line.choose(:switch, "A")
  expect line.to(:switch).final == "[A] Unik"
}

test "a verb changes with its name, in whichever case a writer puts its object" {
  expect pc_trial("Kliknij lewy przycisk myszy, aby strzelić.").to(:playstation).final
    == "Naciśnij przycisk R2, aby strzelić."
  expect pc_trial("Kliknij i przytrzymaj lewy przycisk myszy.").to(:playstation).final is none
  expect trial("Nie wolno, pod żadnym pozorem, pociągać prawego spustu.").to(:pc).final
    == "Nie wolno, pod żadnym pozorem, klikać lewym przyciskiem myszy."
}

test "a button before bold text is ported" {
  line = trial("[B] Unik [B]teraz[/B]", id: "TUT_DODGE")
  expect line.to(:pc).final == "[Shift] Unik [B]teraz[/B]"
  expect line.to(:playstation).final == "[○] Unik [B]teraz[/B]"
  expect line.to(:switch).final == "[A] Unik [B]teraz[/B]"
}

test "a name with an escaped space in it waits, and other escapes are left alone" {
  target = each(Target.all)
  text = each(`Naciśnij przycisk\u00a0A.`, `Pociągnij prawy\u00a0spust.`)
  expect trial(text, id: "TUT_JUMP").to(target).final is none
  coins = trial(`Masz 5\u00a0monet.`, id: "TUT_COIN")
  expect coins.status(target) == :unchanged
}

table Prompt       | text: Str {
  verb_and_name    | "Naciśnij przycisk A, aby skoczyć."
  verb_and_symbol  | "Nie pociągaj teraz RT"
  two_nouns        | "Wychyl prawą gałkę"
  unknown_button   | "Kucnij przyciskiem L3"
  unlisted_control | "Użyj teraz krzyżaka"
  pressed_stick    | "Wciśnij LS, aby biec."
  adjective        | "Skacz zielonym przyciskiem A"
  preposition      | "Skacz z przyciskiem A"
}

test "whichever of its spaces are escaped, a line is ported as it is with entities" (
  prompt: Prompt,
  gaps: [Bool; 4],
  target: Target,
) {
  set_time_limit(120s)
  var text = ""
  for at, word in prompt.text.words().list() {
    if at > 0 {
      text.add(if gaps[at - 1] { "&nbsp;" } else { " " })
    }

    text.add(word)
  }

  escape = each(`\u00a0`, `\u202F`)
  wanted = trial(text).to(target)
  ported = trial(text.replace("&nbsp;", escape)).to(target)
  expect ported.final == wanted.final?.replace("&nbsp;", escape)
  expect ported.doubts == wanted.doubts
}

test "an escape parts a verb from a name just if its character would" {
  (escape, character) = each((`\u000a`, "\n"), (`\u2026`, "…"), (`\u201e`, "„"), (`\u0009`, "\t"))
  expect trial("Puść{escape}przycisk A").to(:pc).final?.replace(escape, character)
    == trial("Puść{character}przycisk A").to(:pc).final
}

test "a saved approval still holds, on a line with a picture and a line break in a name" {
  var line = trial("Skacz przyciskiem\nA lub <A>")
  jump = `{"button":{"old_control":11,"action":25,"form":"instrumental"}}`
  saved = `{"answers":[],"approvals":[[34,{"text":"Skacz\nspacją lub <A>",`
    + `"basis":[[6,[{"meaning":JUMP,"outcome":{"worded":{"name":"spacją"}}}]]]}]]}`
  line.decisions = json.decode<Decisions>(saved.replace("JUMP", jump))
  expect line.to(:pc).final == "Skacz\nspacją lub <A>"
  expect line.doubted_on() == [Target.playstation, :switch]
}
