// The verbs that the controls share.
import fields
import icons { Icon }
import unicode
import extra/data_table { Column }
import widgets/toasts
import ../rules/grammar { Form, VerbForm }
import ../rules/setup { Id, Verb }
import ../workspace
import ./text_cell { TextCell }

data Row { id: Id }
pub Row is fields.Fields

pub view Verbs() {
  live rows = workspace.setup.verbs.map(verb => Row { id: verb.id })
  live table = data_table.table(@rows, row => "{row.id}", columns(), is_paged: false)

  fn add() {
    workspace.change(it => it.setup.add_verb())
    Window.focus("verb-{workspace.setup.last_id}-command")
  }

  <div class="toolbar-row">
    <hgroup>
      <h2>"Verbs"</h2>
      <p>"A verb right before a control changes with it, and sets the case of its name."</p>
    </hgroup>
    <button on.click={add()}><Icon name={icons.plus}/>"Add a verb"</button>
  </div>
  <data_table.Table table={@table} label="Verbs" class="verb-table" cards={false}>
    view cell(row, field) {
      if workspace.setup.verb(row.id) is some(verb) { <Cell verb={verb} field={field}/> }
    }
  </data_table.Table>
}

fn columns() -> List<Column> {
  var all = VerbForm.all.map(form => data_table.column(form.name, form.label, has_data: false))
  all.push(data_table.column("takes", "Takes the", width: 140, has_data: false))
  all.push(data_table.actions_column("Remove"))
  all
}

view Cell(verb: Verb, field: Str) {
  fn change(make_change: fn(edit Verb)) {
    workspace.change(it => it.setup.change_verb(verb.id, make_change))
  }

  fn set_form(form: VerbForm, word: Str) {
    if word.char_list().all(unicode.is_word_char) {
      change(it => it.set_form(form, word))
    } else {
      toasts.show("A verb's form has to be a single word.", kind: :warning)
    }
  }

  fn remove() {
    workspace.change(it => it.setup.verbs.retain(other => other.id != verb.id))
  }

  if VerbForm.from_name(field) is some(form) {
    word = verb.forms.get(form) else ""
    <TextCell
      id="verb-{verb.id}-{form.name}"
      aria-label="{form.label} of {verb.name()}"
      lang="pl"
      class.missing={word.is_empty()}
      text={word}
      on.save={set_form(form, value)}
    />
  } else if field == "takes" {
    <select
      aria-label="Case after {verb.name()}"
      value={verb.takes}
      on.change={change(it => it.takes = value)}
    >
      for form in [Form.accusative, :genitive, :instrumental, :dative] {
        <option value={form.name}>{form.name}</option>
      }
    </select>
  } else {
    <button class="ghost icon" aria-label="Remove {verb.name()}" on.click={remove()}>
      <Icon name={icons.x}/>
    </button>
  }
}
