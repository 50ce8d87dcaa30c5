import ./helpers { Target, trial }
import ./sample

test "swapped buttons are each replaced once" {
  expect trial("Skacz przyciskiem A, unikaj przyciskiem B. [A] [B] [A]").to(:switch).final
    == "Skacz przyciskiem B, unikaj przyciskiem A. [B] [A] [B]"
}

type Picks = List<u8> where it.size <= 500

test "swapping twice gives back the line" (picks: Picks) {
  set_time_limit(120s)
  phrases = [
    "Naciśnij przycisk A",
    "przyciskiem B",
    "[X]",
    "PRZYCISKU Y",
    `{A}`,
    "<b>",
    "i",
    "nie",
    "%d",
    ".",
  ]
  drawn = picks.map(pick => phrases[Int(pick) % phrases.size]).join(" ")
  text = "{drawn} [B]{"</b>".repeat(drawn.count("<b>"))}"
  swapped = trial(text).to(:switch).final else panic("nothing here has to wait")
  expect swapped != text
  expect trial(swapped).to(:switch).final == text
}

test "a line's identifier decides which action a button is" {
  expect trial("Naciśnij przycisk A").to(:pc).final == "Naciśnij spację"
  expect trial("Naciśnij przycisk A", id: "MENU_OK").to(:pc).final == "Naciśnij klawisz Enter"
}

test "placeholders and markup stay where they were" {
  expect trial(`{hero}, pociągnij %d razy <b>prawy spust</b>!\n`).to(:pc).final
    == `{hero}, kliknij %d razy <b>lewym przyciskiem myszy</b>!\n`
}

test "a new word that would add a placeholder makes the line wait" {
  var line = trial("Skacz przyciskiem A")
  line.setup.targets[0].controls[0].forms[:instrumental] = "%spacją"
  expect line.to(:pc).final is none
}

test "an unclear form waits only on the platforms where it matters" {
  line = trial("Trzymaj kciuk na przycisku A")
  expect line.to(:pc).final == "Trzymaj kciuk na spacji"
  expect line.to(:playstation).final is none
}

test "one answer holds on every platform" {
  var line = trial("Kciuk na prawej gałce")
  expect line.to(:switch).final is none
  line.choose(:playstation, "prawym drążku")
  expect line.to(:switch).final == "Kciuk na prawym drążku"
}

test "each of two like mentions has its own answer" {
  var line = trial("Przycisk A to skok, więc znajdź przycisk A")
  line.choose(:pc, "Spacja")
  expect line.to(:pc).final is none
  line.choose(:pc, "spację")
  expect line.to(:pc).final == "Spacja to skok, więc znajdź spację"
}

test "an answer stays with its mention when an earlier name comes or goes" {
  var line = trial("Skacz przyciskiem B albo znajdź przycisk A")
  line.choose(:pc, "spację")
  expect line.decisions.answers.keys() == ["Skacz przyciskiem B albo znajdź ".size]
  line.setup.source.controls.retain(control => control.name() != "przycisk B")
  expect line.to(:pc).draft.join("") == "Skacz przyciskiem B albo znajdź spację"
}

test "an answer doesn't settle more than it was asked" {
  var line = trial("Przycisk A")
  line.setup.actions[9].scope = ""
  line.choose(:switch, "Przycisk B")
  expect line.to(:switch).final == "Przycisk B"
  expect line.to(:pc).slots.values()[0].choices().map(choice => choice.wording.name)
    == ["Spacja", "Spację"]
}

test "an answer about an action that has gone counts for nothing" {
  var line = trial("Przycisk A")
  line.choose(:pc, "Spacja")
  line.setup.actions.retain(action => action.name != "Jump")
  expect line.to(:pc).final is none
  expect line.to(:pc).gaps() is [:no_action(_)]
}

test "any mention can be declared an ordinary word" {
  var line = trial("Przycisk A w windzie")
  line.decisions.answers[0] = [:ordinary_word]
  expect line.to(:pc).final == "Przycisk A w windzie"
}

test "her own wording finishes a line, on its platform alone" {
  var line = trial("[X] Przeładuj [Y] Otwórz")
  expect line.status(:pc) == :clash
  line.approve(:pc, "[E] Przeładuj lub otwórz")
  expect line.to(:pc).final == "[E] Przeładuj lub otwórz"
  expect line.status(:pc) == :approved
  expect line.to(:switch).final == "[Y] Przeładuj [X] Otwórz"
}

test "her own wording can't lose, change or reorder a placeholder" {
  var line = trial("[A] %s %d")
  line.approve(:pc, each("[Spacja] %s", "[Spacja] %s %i", "[Spacja] %d %s", "[Spacja] %s %d %d"))
  expect line.to(:pc).final is none
}

test "an approval lapses when its action moves to another control" {
  var line = trial("Skacz przyciskiem A")
  line.approve(:pc, "Hop, spacją!")
  line.setup.targets[0].bindings[line.setup.actions[2].id] =
    sample.with_symbol(line.setup.targets[0], "Q")
  expect line.to(:pc).final is none
  expect line.to(:pc).draft.join("") == "Skacz klawiszem Q"
}

test "an approval lapses when its button loses one of two actions" {
  var line = trial("Naciśnij przycisk A")
  line.setup.actions[9].scope = ""
  line.approve(:pc, "Naciśnij spację")
  expect line.to(:pc).final == "Naciśnij spację"
  line.setup.actions.retain(action => action.name != "Jump")
  expect line.to(:pc).final is none
  expect line.to(:pc).draft.join("") == "Naciśnij klawisz Enter"
}

test "an approval lapses when its line loses a mention" {
  var line = trial("Skacz przyciskiem A")
  line.approve(:pc, "Hop, spacją!")
  line.setup.source.controls.retain(control => control.name() != "przycisk A")
  expect line.to(:pc).final is none
}

test "an approval lapses when its line gains a mention" {
  var line = trial("Użyj krzyżaka")
  line.approve(:pc, "Użyj krzyżaka")
  expect line.to(:pc).final == "Użyj krzyżaka"
  line.setup.source.controls[0].set_form(:nominative, "krzyżak")
  expect line.to(:pc).final is none
}

test "an approval outlasts an answer that's given on another platform" {
  var line = trial("Kciuk na prawej gałce")
  line.approve(:switch, "Kciuk na drążku")
  line.choose(:playstation, "prawym drążku")
  expect line.to(:switch).final == "Kciuk na drążku"
}

test "a saved answer and approval still hold, on a line that would need a look" {
  var line = trial("Znajdź przycisk A i przytrzymaj go.")
  jump = `{"button":{"old_control":11,"action":25,"form":"accusative"}}`
  saved = `{"answers":[[8,[JUMP]]],"approvals":[[34,{"text":"Znajdź spację i przytrzymaj ją.",`
    + `"basis":[[8,[{"meaning":JUMP,"outcome":{"worded":{"name":"spację"}}}]]]}]]}`
  line.decisions = json.decode<Decisions>(saved.replace("JUMP", jump))
  expect line.to(:pc).final == "Znajdź spację i przytrzymaj ją."
  expect line.to(:pc).draft.join("") == "Znajdź spację i przytrzymaj go."
}

test "a saved approval still holds, on a line with a picture and a line break in a name" {
  var line = trial("Skacz przyciskiem\nA lub <A>")
  jump = `{"button":{"old_control":11,"action":25,"form":"instrumental"}}`
  saved = `{"answers":[],"approvals":[[34,{"text":"Skacz\nspacją lub <A>",`
    + `"basis":[[6,[{"meaning":JUMP,"outcome":{"worded":{"name":"spacją"}}}]]]}]]}`
  line.decisions = json.decode<Decisions>(saved.replace("JUMP", jump))
  expect line.to(:pc).final == "Skacz\nspacją lub <A>"
  expect line.doubted_on() == [Target.playstation, :switch]
}
