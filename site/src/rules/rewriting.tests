// Compares whole lines with a plain model. It builds each line from phrases whose meaning it knows,
// so it needs none of the code that finds names, cases or placeholders.
import ./grammar { Form, Gesture, VerbForm }
import ./helpers { Markup, Target, drawn_game, trial }
import ./sample
import ./setup { Control }

data Lead { gesture: Gesture, form: VerbForm, is_negated: Bool }

// A name stands in some form by itself, or is the object of its own verb.
type Usage = alone(Form) | object(Lead) | symbol_object(Lead) | picture_object(Lead)

// The places of Walk, Look, Jump, Dodge and Shoot among the sample's actions.
type Job = Int where it is 0 | 1 | 2 | 3 | 7

table Tail | text: Str {
  nothing  | ""
  variable | ` {RT}`
  printf   | " %1$d"
  escape   | `\n`
}

data Phrase { job: Job, usage: Usage, markup: Markup, tail: Tail }

type Phrases = List<Phrase> where it.size <= 4

fn spell(phrase: Phrase, usage: Usage, control: Control) -> Text {
  var before = "", form = Form.symbol
  match usage {
    :alone(given) => form = given
    :object(lead) | :symbol_object(lead) | :picture_object(lead) => {
      verb = sample.game.verb_for(control, lead.gesture) else panic("a preset has every verb")
      before = "{if lead.is_negated { "nie " } else { "" }}{verb.forms[lead.form]} "
      is_genitive =
        verb.takes == :accusative and (lead.is_negated or lead.form is :noun | :noun_after)
      if usage is :object(_) {
        form = if is_genitive { :genitive } else { verb.takes }
      }

      if usage is :picture_object(_) { form = :picture }
    }
  }

  name = if form == :symbol { "[{control.forms[form]}]" } else { "{control.forms[form]}" }
  "{before}{phrase.markup.round(name)}{phrase.tail.text}"
}

// Returns none if the old words could be another case too, which calls for other new words.
fn ported_phrase(phrase: Phrase, old_control: Control, new_control: Control) -> Text? {
  wanted = spell(phrase, phrase.usage, new_control)
  for form in Form.all {
    looks_alike =
      spell(phrase, :alone(form), old_control) == spell(phrase, phrase.usage, old_control)
    if looks_alike and spell(phrase, :alone(form), new_control) != wanted { return none }
  }

  wanted
}

test "under any bindings, a line is ported phrase by phrase, or waits for a form or a button" (
  phrases: Phrases,
  picks: [u8; 8],
  target: Target,
) {
  set_time_limit(120s)
  var line = trial("")
  if phrases.any(phrase => phrase.usage is :alone(:picture) | :picture_object(_)) {
    line.setup = drawn_game
  }

  controls = drawn_game.targets[Int(target)].controls
  var old_texts = List<Text>(), new_texts = List<Text>(), must_wait = false
  var job_on = Map<Int, Job>()
  for phrase in phrases {
    action = sample.game.actions[phrase.job]
    old_control = drawn_game.source.control(action.old_controls[0]) else panic("it's listed")
    new_control = controls[Int(picks[phrase.job]) % controls.size]
    line.setup.targets[Int(target)].bindings[action.id] = new_control.id
    if job_on.get_or_insert(new_control.id, phrase.job) != phrase.job { must_wait = true }

    old_texts.push(spell(phrase, phrase.usage, old_control))
    if ported_phrase(phrase, old_control, new_control) is some(text) {
      new_texts.push(text)
    } else {
      must_wait = true
    }
  }

  line.line.text = old_texts.join(". ")
  if must_wait {
    expect line.to(target).final is none
  } else {
    expect line.to(target).final == new_texts.join(". ")
  }
}
