// One control's forms and verbs. Each form is shown in a sentence, where a wrong one stands out.
import ../rules/grammar { Form, Gesture }
import ../rules/setup { Control, Id }
import ../workspace
import ./text_cell { TextCell }

table example(form: Form) -> (Str, Str) {
  :nominative   => ("Oto ", ".")
  :genitive     => ("Użyj ", ".")
  :dative       => ("Przyjrzyj się ", ".")
  :accusative   => ("Znajdź ", ".")
  :instrumental => ("Steruj ", ".")
  :locative     => ("Pamiętaj o ", ".")
  :symbol       => ("[", "] Dalej")
}

pub view ControlEditor(platform: Id, control: Control) {
  fn change(make_change: fn(edit Control)) {
    workspace.change(
      it => it.setup.change_platform(
        platform,
        changed => changed.change_control(control.id, make_change),
      )
    )
  }

  fn remove() {
    workspace.change(
      it => it.setup.change_platform(
        platform,
        changed => changed.controls.retain(other => other.id != control.id),
      )
    )
  }

  <article class="card stack">
    <div class="row">
      <h3 lang="pl">{control.name()}</h3>
      <button class="ghost end" on.click={remove()}>"Remove the control"</button>
    </div>
    <div class="forms">
      for form in Form.all {
        text = control.forms.get(form) else ""
        <label for="form-{form.name}">
          <span>"{form.label} " <small class="muted" lang="pl">{form.question}</small></span>
        </label>
        <TextCell
          id="form-{form.name}"
          aria-label={form.label}
          lang="pl"
          class.missing={text.is_empty()}
          text={text}
          on.save={change(it => it.set_form(form, value))}
        />
        <span class="example muted" lang="pl">
          if not text.is_empty() {
            "{example(form).0}" <strong>{text}</strong> "{example(form).1}"
          }
        </span>
      }
    </div>
    <div class="gestures">
      for gesture in Gesture.all {
        verb = workspace.setup.verb_for(control, gesture)
        <label>
          {gesture.label}
          <select
            aria-label="Verb for {gesture.name}"
            value={if verb is some(found) { "{found.id}" } else { "" }}
            on.change={change(it => it.set_verb(gesture, value.to_int()))}
          >
            <option value="">"No verb"</option>
            for offered in workspace.setup.verbs {
              <option value="{offered.id}">{offered.name()}</option>
            }
          </select>
          if verb is some(found) {
            <small lang="pl">"{found.name()} {control.forms.get(found.takes) else "…"}"</small>
          }
        </label>
      }
    </div>
  </article>
}
