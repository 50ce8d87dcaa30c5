// Says why a line waits, with the remedy at hand where there's a quick one.
import unicode
import ../rules/clashes { Clash }
import ../rules/doubts { Doubt }
import ../rules/porting { Line, Ported }
import ../rules/readings { Gap }
import ../rules/setup { Id, Platform, Setup }
import ../workspace
import ./binding { Binding }

pub view Problems(line: Line, ported: Ported, target: Platform) {
  if workspace.current.decisions.get(line)?.approvals.get(target.id) is some(lapsed) {
    <p class="alert">
      "The mapping has changed, so your approval of „{lapsed.text}” no longer applies."
    </p>
  }
  if ported.clash is some(clash) {
    <ClashAlert clash={clash} target={target}/>
  } else {
    for at, note in rival_notes(ported, workspace.setup, target) key at {
      <p class="alert">{note}</p>
    }
  }
  for at, gap in ported.gaps() key at {
    <div class="alert warning">
      <p>{explain_gap(gap, workspace.setup, target)}</p>
      if gap is :no_control(action) { <Binding action={action} target={target}/> }
    </div>
  }
  for at, doubt in ported.doubts key at { <p class="alert warning">{explain_doubt(doubt)}</p> }
  if not porting.keeps_placeholders(ported.draft.join(""), line.text, workspace.vocabulary.signs) {
    <p class="alert danger">
      "A new word looks like a placeholder, and a line can't gain one. Change it under Words."
    </p>
  }
}

view ClashAlert(clash: Clash, target: Platform) {
  first = workspace.setup.action_name(clash.first)
  second = workspace.setup.action_name(clash.second)

  <div class="alert danger">
    if clash.first == clash.second {
      <p>"This line named two buttons for {first}, and would now name one twice."</p>
    } else {
      <p>"{first} and {second} now share a button. Move one of them, or reword the line."</p>
      <div class="pair">
        <label>{first} <Binding action={clash.first} target={target}/></label>
        <label>{second} <Binding action={clash.second} target={target}/></label>
      </div>
    }
  </div>
}

// A line that names just one of two rivals still reads well, so it only gets a note.
fn rival_notes(ported: Ported, setup: Setup, target: Platform) -> List<Text> {
  var notes = List<Text>()
  for action in setup.actions {
    if not ported.slots.any((_, slot) => slot.roles().any(role => role.action == action.id)) {
      continue
    }

    for rival in clashes.rivals(action, setup, target) {
      notes.push("On {target.name}, {action.name} shares its button with {rival.name}.")
    }
  }

  notes
}

fn explain_gap(gap: Gap, setup: Setup, target: Platform) -> Text {
  match gap {
    :no_action(control) => "{quoted(control, setup.source)} has no action that fits this line. Give it one under Actions."
    :no_control(action) => "{setup.action_name(action)} has no control on {target.name} yet."
    :no_form(control, form) =>
      "{quoted(control, target)} has no {form.name} yet. Add it under Words."
    :no_verb(control, gesture) =>
      "{quoted(control, target)} has no verb for “{gesture.name}”. Choose one under Words."
    :no_verb_form(verb, form) => "The verb „{setup.verb(verb)?.name() else ""}” has no form for “{form.label}”. Add it under Words."
  }
}

fn quoted(control: Id, platform: Platform) -> Text {
  "„{platform.control(control)?.name() else ""}”"
}

fn explain_doubt(doubt: Doubt) -> Text {
  match doubt {
    :unknown_button(label) => "„{label}” looks like a button, but isn't one of the old controls. Add it under Words, or approve the line."
    :partial_name(word) => "„{word}” is only part of a control's name, so it hasn't been rewritten."
    :other_side(word) =>
      "„{word}” may be a second control that shares the other's noun, and it hasn't been rewritten."
    :unlisted_control(word) =>
      "„{word}” seems to name a control that isn't listed, so it hasn't been rewritten."
    :stale_adjective(word) => "„{word}” may have to change, since the new name has another gender."
    :stale_pronoun(word) =>
      "„{word}” may stand for the old name, and the new one has another gender."
    :stale_preposition(word) =>
      "„{word}” may need its other form before the new name, as in „z przycisku” and „ze spacji”."
    :stale_number(word) => "„{word}” may have to change, since only one of the two names is plural."
    :second_object(word) =>
      "„{word}” may be the verb's object, and the new verb takes the button as its object."
    :new_tag(symbol) => "[{symbol}] would be read as a tag here, since [/{symbol}] follows it."
    :hidden_name(placeholder) =>
      "{placeholder} names a control, but it's a placeholder, so it stays as it is."
    :new_picture(picture) =>
      "{picture} is a new control's picture, and no old one's, so it stays as it is."
    :buried_picture(picture) => "{picture} is part of a placeholder here, so it stays as it is."
    :misread_picture => "A new name or symbol would be read as a picture, or a new picture would run into the text beside it."
    :broken_name(name) =>
      "„{unicode.words(name).join(" ")}” has a line break in it, and the new name has none."
    :pressed_stick(verb, name) => "„{verb}” with „{name}” means clicking the stick in, which is a different button from tilting it."
    :loose_verb(verb, name) =>
      "„{verb}” may go with „{name}”, whose new control needs another verb or case."
  }
}
