import ../grammar { Form, VerbForm }
import ../helpers { Capitals, Markup, Target, old_name, trial }
import ../sample

test "a stick that's pressed waits on every platform" {
  expect trial(each("Wciśnij lewą gałkę, aby biec.", "Wciśnij LS, aby biec.")).doubted_on()
    == Target.all
}

test "a stick that's tilted is ready, and so is a trigger that's pressed" {
  expect trial("Wychyl lewą gałkę, aby iść.").to(:playstation).final
    == "Wychyl lewy drążek, aby iść."
  expect trial("Wciśnij prawy spust, aby strzelić.").to(:playstation).final
    == "Wciśnij przycisk R2, aby strzelić."
}

table DrawnVerb | command: Str  | presses: Bool {
  press         | "naciśnij"    | true
  push          | "wciśnij"     | true
  click         | "kliknij"     | true
  tilt          | "wychyl"      | false
  hold          | "przytrzymaj" | false
}

table DrawnControl | symbol: Str | is_stick: Bool {
  left_stick       | "LS"        | true
  right_stick      | "RS"        | true
  trigger          | "RT"        | false
}

// What stands between a verb and a name, and whether the name is still that verb's object.
table Link               | text: Str                     | keeps_object: Bool {
  nothing                | " "                           | true
  adverbs                | " szybko 2 razy "             | true
  second_verb            | " i przytrzymaj "             | true
  first_object           | " przycisk LB lub "           | true
  chord                  | " [LB] + "                    | true
  list                   | " LB, RB albo "               | true
  next_verb              | " przycisk LB i przytrzymaj " | false
  variable_and_next_verb | ` {key} i przytrzymaj `       | false
  next_clause            | " LB, "                       | false
  next_sentence          | ". "                          | false
}

test "a name waits just if it's a stick's, and the object of a verb that presses" (
  verb: DrawnVerb,
  verb_form: VerbForm,
  is_negated: Bool,
  link: Link,
  control: DrawnControl,
  is_symbol: Bool,
  markup: Markup,
  capitals: Capitals,
) {
  set_time_limit(120s)
  listed = sample.game.verbs.first_where(known => known.name() == verb.command)
  verb_word = listed?.forms.get(verb_form) else panic("the sample lists it")
  form = if is_symbol {
    Form.symbol
  } else {
    grammar.object_case(:accusative, verb_form, is_negated)
  }

  name = markup.round(old_name(control.symbol, form))
  line =
    trial(capitals.apply("{if is_negated { "Nie " } else { "" }}{verb_word}{link.text}{name}."))
  must_wait = verb.presses and control.is_stick and link.keeps_object
  for target in Target.all {
    ported = line.to(target)
    expect ported.doubts.any(doubt => doubt is not :loose_verb(_, _)) == must_wait
    expect ported.final is none or not must_wait
  }
}

test "a stick is pressed whichever case kliknij takes, and however it's set off" {
  text = each(
    "Kliknij lewą gałką.",
    "Kliknij lewą gałkę.",
    "wciśnij ls",
    "Wciśnij przycisk LS.",
    "<b>Naciśnij</b>, <b>przytrzymaj</b> i puść lewą\u{a0}gałkę.",
  )
  expect trial(text).doubted_on() == Target.all
}

test "a stick that does the pressing isn't pressed" {
  expect trial("Naciśnij lewą gałką dźwignię.").to(:switch).final
    == "Naciśnij lewym drążkiem dźwignię."
}

test "a verb in an earlier clause doesn't press the stick" {
  expect trial("Zamiast naciskać, wychyl lewą gałkę.").to(:switch).final
    == "Zamiast naciskać, wychyl lewy drążek."
}

test "it's the Press verb that makes a control a stick" {
  var line = trial("Wciśnij RT lub LS")
  (trigger, stick) = (copy line.setup.source.controls[7], copy line.setup.source.controls[8])
  line.setup.source.controls[7].verbs = stick.verbs
  line.setup.source.controls[8].verbs = trigger.verbs
  expect line.scan().doubts == [Doubt.pressed_stick("Wciśnij", "RT")]
}

test "a stick is pressed wherever it stands in its verb's clause" {
  text = each(
    "Wciśnij też LS, aby biec.",
    "Wciśnij na chwilę lewą gałkę, aby biec.",
    "Lewą gałkę wciśnij, aby biec.",
  )
  expect trial(text).doubted_on() == Target.all
}

test "a colon or a dash doesn't part a verb from its stick" {
  expect trial(each("Aby biec, wciśnij: LS", "Wciśnij też – LS")).doubted_on() == Target.all
}

// Where a verb that presses stands apart from a stick, and whether the stick may be its object.
table Order        | text: Str                         | is_object: Bool {
  past_a_word      | "VERB także NAME"                 | true
  past_a_phrase    | "VERB na 1,5 s NAME"              | true
  past_a_colon     | "VERB: NAME"                      | true
  past_paired_verb | "VERB i przytrzymaj też NAME"     | true
  before           | "NAME teraz VERB"                 | true
  before_a_colon   | "NAME: VERB"                      | true
  next_clause      | "VERB coś, a NAME zostaw"         | false
  next_sentence    | "VERB coś. Zostaw NAME"           | false
  joined_clause    | "VERB coś i zostaw NAME"          | false
  earlier_clause   | "Zostaw NAME i VERB coś"          | false
  other_object     | "VERB RT przez NAME"              | false
  own_verb_later   | "VERB coś wychylając NAME"        | false
  own_verb_earlier | "Wychylając NAME szybko VERB coś" | false
}

test "a stick that stands apart waits just if it may be the object of a verb that presses" (
  verb: DrawnVerb,
  order: Order,
  control: DrawnControl,
  is_symbol: Bool,
  markup: Markup,
  capitals: Capitals,
) {
  set_time_limit(120s)
  name = markup.round(old_name(control.symbol, if is_symbol { :symbol } else { :accusative }))
  line = trial(capitals.apply(order.text.replace("VERB", verb.command).replace("NAME", name)))
  must_wait = verb.presses and control.is_stick and order.is_object
  expect line.scan().doubts.any(doubt => doubt is :pressed_stick(_, _)) == must_wait
}

test "calling a pressed stick an ordinary word doesn't finish its line" {
  var line = trial("Kliknij LS")
  line.decisions.answers[8] = [:ordinary_word]
  expect line.to(:pc).draft.join("") == "Kliknij LS" and line.to(:pc).final is none
}
