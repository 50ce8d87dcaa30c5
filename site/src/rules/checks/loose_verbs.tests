import ../helpers { Target, trial }
import ../sample

// Where a verb stands apart from a name, and whether it may still go with it.
table Apart     | text: Str                           | reaches: Bool {
  paired        | "VERB i przytrzymaj NAME"           | true
  past_words    | "VERB na 2 s NAME"                  | true
  past_decimal  | "VERB na 1.5 s NAME"                | true
  after_name    | "NAME VERB"                         | true
  next_sentence | "VERB linę. Przytrzymaj NAME"       | false
  own_object    | "VERB LB, a potem przytrzymaj NAME" | false
}

test "a verb that stands apart waits just where it may go with a name that needs another" {
  apart = each(Apart.all)
  (verb, name, changes_on_pc) =
    each(("pociągnij", "prawy spust", true), ("pociągnij", "RT", true), ("naciśnij", "[A]", false))
  var line = trial(apart.text.replace("VERB", verb).replace("NAME", name))
  line.setup.actions[4].old_controls.push(sample.with_symbol(line.setup.source, "LB"))
  ported = line.to(:pc)
  if apart.reaches and changes_on_pc {
    expect ported.doubts == [Doubt.loose_verb(verb, name)] and ported.final is none
  } else {
    expect ported.final is not none
  }
}

test "a full stop parts a verb from a name that starts with a digit, though not from later ones" {
  (text, names): (Str, List<Text>) = each(
    ("Pociągnij też 1", ["1"]),
    ("Pociągnij.1", []),
    ("Pociągnij.1 lub LT", ["LT"]),
    ("Pociągnij. 1 lub LT", []),
  )
  var line = trial(text)
  id = sample.with_symbol(line.setup.source, "RT")
  line.setup.source.change_control(id, control => control.set_form(:symbol, "1"))
  line.decisions.answers[text.find('1') else panic("it has the name")] =
    line.to(:pc).slots.values()[0].button_meanings()
  expect line.to(:pc).doubts == names.map(name => Doubt.loose_verb("Pociągnij", name))
}

test "a verb that stands apart waits if the new control has no verb for it" {
  var line = trial("Naciśnij i przytrzymaj przycisk A")
  line.setup.targets[0].controls[0].set_verb(:press, none)
  expect line.doubted_on() == [Target.pc]
}

test "a shared verb waits if it has come to take another case" {
  ported = trial("Pociągnij lewy spust i prawy spust").to(:pc)
  expect ported.draft.join("") == "Kliknij prawym przyciskiem myszy i lewy przycisk myszy"
  expect ported.doubts == [Doubt.loose_verb("Pociągnij", "prawy spust")]
}

test "a verb with an object doesn't reach back to an earlier name" {
  expect trial("LS to ruch, a teraz wychyl prawą gałkę").to(:pc).final
    == "WASD to ruch, a teraz porusz myszą"
}

test "a verb that stands apart matters only where it would change" {
  line = trial("Naciśnij i przytrzymaj przycisk Widok")
  expect line.to(:pc).final == "Naciśnij i przytrzymaj klawisz M"
  expect line.to(:playstation).doubts == [Doubt.loose_verb("Naciśnij", "przycisk Widok")]
}

test "two names can go on sharing a verb only if it suits both" {
  expect trial("Pociągnij LT i RT").to(:pc).final == "Kliknij PPM i LPM"
  expect trial("Wychyl prawą gałkę lub lewą gałkę").to(:pc).doubts
    == [Doubt.loose_verb("Wychyl", "lewą gałkę")]
}

test "names that have a verb each don't trouble each other" {
  expect trial("Wychyl prawą gałkę i wychyl lewą gałkę").to(:pc).final
    == "Porusz myszą i naciśnij klawisze WASD"
}

test "a verb isn't doubted before its name has been settled" {
  expect trial("Naciśnij przycisk <b>A</b>").to(:pc).doubts.is_empty()
}
