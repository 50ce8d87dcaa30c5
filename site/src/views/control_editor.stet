// One control's forms, verbs and other names. Each form is shown in a sentence, where a wrong one
// stands out.
import icons { Icon }
import unicode
import ../rules/grammar { Form, Gesture, cases }
import ../rules/pictures { Refusal }
import ../rules/setup { Control, Id, OtherName, Platform, blank_cases }
import ../workspace
import ./text_cell { TextCell }

table example(form: Form) -> (Str, Str) {
  :nominative   => ("Oto ", ".")
  :genitive     => ("Użyj ", ".")
  :dative       => ("Przyjrzyj się ", ".")
  :accusative   => ("Znajdź ", ".")
  :instrumental => ("Steruj ", ".")
  :locative     => ("Pamiętaj o ", ".")
  :symbol       => ("[", "] Dalej")
  :picture      => ("", " Dalej")
}

pub view ControlEditor(platform: Platform, control: Control) {
  var objection: Text? = none

  fn change(make_change: fn(edit Control)) {
    workspace.change(
      it => it.setup.change_platform(
        platform.id,
        changed => changed.change_control(control.id, make_change),
      )
    )
  }

  fn save(form: Form, text: Str) {
    @objection = none
    symbols = workspace.vocabulary.signs.symbols
    if form == :picture and pictures.refusal(text, control.id, platform, symbols) is some(refusal) {
      @objection = "„{text}” wasn't saved as the picture. {explain(refusal)}"
    } else {
      change(it => it.set_form(form, text))
    }
  }

  fn remove() {
    workspace.change(
      it => it.setup.change_platform(
        platform.id,
        changed => changed.controls.retain(other => other.id != control.id),
      )
    )
  }

  <article class="card stack">
    <div class="row">
      <h3 lang="pl">{control.name()}</h3>
      <button class="ghost end" on.click={remove()}>"Remove the control"</button>
    </div>
    <Forms id="form" shown={Form.all} forms={control.forms} on.save={save(value.0, value.1)}/>
    if @objection is some(reason) { <p class="alert danger" role="alert">{reason}</p> }
    <div class="gestures">
      for gesture in Gesture.all {
        verb = workspace.setup.verb_for(control, gesture)
        <label>
          {gesture.label}
          <select
            aria-label="Verb for {gesture.name}"
            value={if verb is some(found) { "{found.id}" } else { "" }}
            on.change={change(it => it.set_verb(gesture, value.to_int()))}
          >
            <option value="">"No verb"</option>
            for offered in workspace.setup.verbs {
              <option value="{offered.id}">{offered.name()}</option>
            }
          </select>
          if verb is some(found) {
            <small lang="pl">"{found.name()} {control.forms.get(found.takes) else "…"}"</small>
          }
        </label>
      }
    </div>
    if platform.id == workspace.setup.source.id {
      <OtherNames control={control}/>
    }
  </article>
}

fn explain(refusal: Refusal) -> Text {
  match refusal {
    :variable => "It is or holds a variable, and a line's variables have to survive exactly."
    :taken(name) => "„{name}” already has it."
    :symbol => "It's a control's symbol, and is ported as one."
    :not_markup => `The page can find only whole tags or one character of an icon font, such as <sprite=12>, [img]a.png[/img] or \uE001.`
  }
}

// `whose` ends each field's label, to tell it from the same field of another name.
view Forms(
  id: Literal,
  shown: [Form],
  forms: Map<Form, Text>,
  whose: Str = "",
  on.save: (Form, Text),
) {
  <div class="forms">
    for form in shown {
      text = forms.get(form) else ""
      <label for="{id}-{form.name}">
        <span>"{form.label} " <small class="muted" lang="pl">{form.question}</small></span>
      </label>
      <TextCell
        id="{id}-{form.name}"
        aria-label="{form.label}{whose}"
        lang="pl"
        class.missing={text.is_empty() and form != :picture}
        placeholder={if form == :picture { some("optional") } else { none }}
        text={text}
        on.save={on.save((form, value))}
      />
      <span class="example muted" lang="pl">
        if not text.is_empty() {
          "{example(form).0}" <strong>{text}</strong> "{example(form).1}"
        }
      </span>
    }
  </div>
}

view OtherNames(control: Control) {
  var typed = ""
  var open_at: Int? = none
  live name: Text = unicode.trim(@typed)
  live is_taken = control.is_called(@name)

  fn change(make_change: fn(edit List<OtherName>)) {
    workspace.change(
      it => it.setup.source.change_control(control.id, found => make_change(edit found.other_names))
    )
  }

  fn add() {
    @open_at = control.other_names.size
    added = OtherName(@name)
    change(names => names.push(added))
    @typed = ""
  }

  fn remove(at: Int) {
    @open_at = none
    change(names => { _ = names.remove(at) })
  }

  <section class="other-names stack">
    <h4>"Other names"</h4>
    for at, other in control.other_names key at {
      is_open = @open_at == at
      <div class="row">
        <button
          class="ghost"
          aria-label="Cases of {other.name()}"
          aria-expanded={is_open}
          on.click={@open_at = if is_open { none } else { at }}
        >
          <Icon name={if is_open { icons.chevron_down } else { icons.chevron_right }}/>
          <span lang="pl">{other.name()}</span>
        </button>
        <MissingCases count={blank_cases(other.forms).size}/>
        <button class="ghost icon end" aria-label="Remove {other.name()}" on.click={remove(at)}>
          <Icon name={icons.x}/>
        </button>
      </div>
      if is_open {
        <Forms
          id="other-form"
          shown={cases}
          forms={other.forms}
          whose=" of {other.name()}"
          on.save={change(names => names[at].set_form(value.0, value.1))}
        />
      }
    }
    <form class="row" on.submit={add()}>
      <label>
        "What else the game calls it" <input lang="pl" spellcheck="false" value={edit @typed}/>
      </label>
      <button disabled={@name.is_empty() or @is_taken}>
        if @is_taken { "Already its name" } else { "Add the name" }
      </button>
    </form>
  </section>
}

pub view MissingCases(count: Int) {
  if count > 0 {
    <small class="warning">{count.with_noun("case missing", "cases missing")}</small>
  }
}
