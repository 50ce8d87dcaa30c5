// Says how a mention was read, or asks the localizer how to read it.
import icons { Icon }
import ../rules/grammar { Form }
import ../rules/porting { Line, Offset }
import ../rules/readings { Meaning, Wording }
import ../rules/rewriting { Choice, Slot }
import ../workspace
import ./entries { describe_entry }

pub view MentionCard(line: Line, offset: Offset, found: Str, slot: Slot) {
  fn answer(meanings: [Meaning]) { workspace.decide(line, it => it.answers[offset] = meanings) }

  fn forget() {
    workspace.decide(line, it => { _ = it.answers.swap_remove(offset) })
  }

  <div class="mention" class.asking={slot.wording() is none}>
    if slot.wording() is some(wording) {
      <div>
        <p class="change" lang="pl">
          {found} <Icon name={icons.move_right}/> <strong>{wording.name}</strong>
        </p>
        <small class="muted">{describe(slot.open.map(reading => reading.meaning))}</small>
        if wording.verb is some(verb) and slot.roles().any(role => role.form.is_case()) {
          <p><small class="muted">"„{verb}” sets the new case."</small></p>
        }
      </div>
    } else if slot.choices().is_empty() {
      <p class="question"><strong lang="pl">"„{found}”"</strong> " has no new wording yet."</p>
    } else {
      <p class="question">"What does " <strong lang="pl">"„{found}”"</strong> " call for here?"</p>
      <Choices choices={slot.choices()} on.choose={answer(value)}/>
    }
    if slot.is_answered {
      <button class="link small" aria-label="Change answer for {found}" on.click={forget()}>
        "Change answer"
      </button>
    } else if slot.ruling?.verdict is some(:ordinary) {
      <button
        class="link small"
        aria-label="It's a button: {found}"
        on.click={answer(slot.button_meanings())}
      >
        "It's a button"
      </button>
    } else if slot.open.all(reading => reading.meaning != :ordinary_word) {
      <button
        class="link small"
        aria-label="Not a button: {found}"
        on.click={answer([:ordinary_word])}
      >
        "Not a button"
      </button>
    }
    if slot.ruling is some(ruling) {
      entries = ruling.entries.map(id => describe_entry(id, workspace.setup))
      <p class="ruling"><Icon name={icons.book_open}/>"Follows {entries.join(" and ")}."</p>
      if ruling.verdict is :in_case(_) and not slot.other_choices().is_empty() {
        <small class="muted">"Or, for just this line:"</small>
        <Choices choices={slot.other_choices()} on.choose={answer(value)}/>
      }
    }
  </div>
}

view Choices(choices: [Choice], on.choose: List<Meaning>) {
  <div class="choices">
    for at, choice in choices key at {
      <button aria-label="Choose {phrase(choice.wording)}" on.click={on.choose(choice.meanings)}>
        <strong lang="pl">{phrase(choice.wording)}</strong>
        <small class="muted">{describe(choice.meanings)}</small>
      </button>
    }
  </div>
}

fn phrase(wording: Wording) -> Text {
  if wording.verb is some(verb) { "{verb} {wording.name}" } else { wording.name }
}

// Returns the actions and cases behind a wording, as in "Jump · Genitive or Locative".
fn describe(meanings: [Meaning]) -> Text {
  var actions = List<Text>(), forms = List<Form>()
  for meaning in meanings {
    :button(role) = meaning else continue
    action = workspace.setup.action_name(role.action else continue)
    if not actions.has(action) { actions.push(action) }
    if not forms.has(role.form) { forms.push(role.form) }
  }

  match forms {
    [] => "Not a button, so it stays"
    [form] => "{actions.join(" or ")} · {form.label} ({form.question})"
    else => "{actions.join(" or ")} · {forms.map(form => form.label).join(" or ")}"
  }
}
