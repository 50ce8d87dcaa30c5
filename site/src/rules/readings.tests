import ./grammar { Form, VerbForm }
import ./helpers { pc_trial, trial }
import ./lexicon { Lexicon }
import ./sample

fn on_pc(line: Str, setup: Setup = sample.game) -> List<Reading> {
  scan = mentions.scan(line, Lexicon(setup))
  read_all(scan.mentions[0], scan.pieces, "LINE", setup, setup.targets[0])
}

fn worded(name: Str) -> Outcome { :worded(Wording { name }) }

test "an old form that is two cases can call for two new forms" {
  readings = on_pc("Przycisk A")
  expect readings.map(reading => reading.outcome) == [worded("Spacja"), worded("Spację")]
  expect agreed_wording(readings) is none
}

test "two cases that are spelled alike on the new control need no choice" {
  readings = on_pc("Użyj przycisku A")
  expect readings.size == 2
  expect agreed_wording(readings) == Wording { name: "spacji" }
}

test "a verb settles the case of its object" {
  expect agreed_wording(on_pc("Naciśnij przycisk A")) == Wording { name: "spację" }
}

test "a new verb brings its own case" {
  expect agreed_wording(on_pc("Wychyl prawą gałkę")) == Wording { name: "myszą", verb: "Porusz" }
  expect agreed_wording(on_pc("Nie wychylaj prawej gałki"))
    == Wording { name: "myszą", verb: "poruszaj" }
  expect agreed_wording(on_pc("POCIĄGNIJ RT")) == Wording { name: "LPM", verb: "KLIKNIJ" }
}

test "a name in a case that the verb doesn't take isn't its object" {
  expect agreed_wording(on_pc("Pociągnij prawym spustem dźwignię"))
    == Wording { name: "lewym przyciskiem myszy" }
}

test "a form that wasn't supplied is never made up" {
  var setup = sample.game
  _ = setup.targets[0].controls[0].forms.swap_remove(:instrumental)
  space_bar = setup.targets[0].controls[0].id
  expect on_pc("Skacz przyciskiem A", setup: setup)[0].outcome
    == :lacking(:no_form(space_bar, :instrumental))
}

test "a verb that serves two gestures is read as each" {
  var setup = sample.game
  setup.source.controls[0].verbs[:hold] = setup.source.controls[0].verbs[:press]
  expect on_pc("Naciśnij przycisk A", setup: setup).map(reading => reading.outcome)
    == [worded("spację"), :worded(Wording { name: "spację", verb: "Przytrzymaj" })]
}

test "a word that is two forms of its verb is read as each" {
  var setup = sample.game
  setup.change_verb(
    setup.source.controls[7].verbs[:press],
    it => it.set_form(:ongoing_command, "pociągnij"),
  )
  expect on_pc("Pociągnij RT", setup: setup).map(reading => reading.outcome)
    == ["Kliknij", "Klikaj"].map(verb => Outcome.worded(Wording { name: "LPM", verb }))
}

table Negation | before: Str             | is_negated: Bool | needs_infinitive: Bool {
  absent       | ""                      | false            | false
  adjacent     | "nie "                  | true             | false
  earlier      | "Nie wolno "            | true             | true
  past_commas  | "Nie wolno, pamiętaj, " | true             | true
}

test "a control's own verb goes with it, if it's in the verb's case or in an object's usual one" (
  negation: Negation,
  verb_form: VerbForm,
  has_usual_case: Bool,
) {
  set_time_limit(120s)
  form = if negation.needs_infinitive { VerbForm.ongoing_infinitive } else { verb_form }

  // The mouse, its left button and the right trigger, none of whose verbs PlayStation has for them.
  for (game, at) in [(pc_trial(""), 1), (pc_trial(""), 2), (trial(""), 7)] {
    var line = copy game
    control = game.setup.source.controls[at]
    verb = game.setup.verb_for(control, :press) else panic("a preset has every verb")
    takes = if has_usual_case { Form.accusative } else { verb.takes }
    name = control.forms[grammar.object_case(takes, form, negation.is_negated)]
    line.line.text = "{negation.before}{verb.forms[form]} {name}."
    for reading in line.to(:playstation).slots.values()[0].open {
      expect reading.outcome is :worded(wording) and wording.verb is not none
    }
  }
}

test "a verb changes with its name, in whichever case a writer puts its object" {
  expect pc_trial("Kliknij lewy przycisk myszy, aby strzelić.").to(:playstation).final
    == "Naciśnij przycisk R2, aby strzelić."
  expect pc_trial("Kliknij i przytrzymaj lewy przycisk myszy.").to(:playstation).final is none
  expect trial("Nie wolno, pod żadnym pozorem, pociągać prawego spustu.").to(:pc).final
    == "Nie wolno, pod żadnym pozorem, klikać lewym przyciskiem myszy."
}
