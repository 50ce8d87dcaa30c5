// The stage that maps old controls to actions, and actions to each platform's controls.
import fields
import icons { Icon }
import unicode
import extra/data_table { Column }
import widgets/combobox
import ../rules/clashes
import ../rules/setup { Action, Control, Id, Platform, Setup }
import ../workspace
import ./binding { Binding }
import ./text_cell { TextCell }

data Row { id: Id }
pub Row is fields.Fields

pub view Actions() {
  live rows = workspace.setup.actions.map(action => Row { id: action.id })
  live table = data_table.table(@rows, row => "{row.id}", columns(workspace.setup), is_paged: false)

  <div class="toolbar-row">
    <hgroup>
      <h2>"Say what each button did, and where that goes"</h2>
      <p>
        "If an old button has several jobs, give each an action, and tell them apart by how their lines' identifiers start."
      </p>
    </hgroup>
    <button class="primary" on.click={add([])}><Icon name={icons.plus}/>"Add an action"</button>
  </div>
  <Unmapped/>
  <data_table.Table table={@table} label="Actions" empty="There are no actions yet.">
    view cell(row, field) {
      if workspace.setup.actions.first_where(action => action.id == row.id) is some(found) {
        <Cell action={found} field={field}/>
      }
    }
  </data_table.Table>
}

fn add(old_controls: [Id]) {
  workspace.change(it => it.setup.add_action(old_controls))
  Window.focus("action-{workspace.setup.last_id}")
}

// A target's column is named by its id.
fn columns(setup: Setup) -> List<Column> {
  var all: List<Column> = [
    data_table.column("old", "Was on {setup.source.name}", width: 230, has_data: false),
    data_table.column("scope", "ID starts with", has_data: false),
    data_table.column("name", "Action", has_data: false),
  ]
  for target in setup.targets {
    all.push(data_table.column("{target.id}", "On {target.name}", has_data: false))
  }

  all.push(data_table.actions_column("Remove"))
  all
}

view Cell(action: Action, field: Str) {
  fn change(make_change: fn(edit Action)) {
    workspace.change(it => it.setup.change_action(action.id, make_change))
  }

  fn remove() {
    workspace.change(it => it.setup.actions.retain(other => other.id != action.id))
  }

  match field {
    "old" => <OldControls action={action} on.change={change(it => it.old_controls = value)}/>
    "scope" => <TextCell
      aria-label="Identifiers for {action.name}"
      placeholder="any"
      text={action.scope}
      on.save={change(it => it.scope = value)}
    />
    "name" => <TextCell
      id="action-{action.id}"
      class="name"
      aria-label="Name of {action.name}"
      text={action.name}
      on.save={if not value.is_empty() { change(it => it.name = value) }}
    />
    "actions" => <button class="ghost icon" aria-label="Remove {action.name}" on.click={remove()}>
      <Icon name={icons.x}/>
    </button>
    else => if workspace.setup.targets.first_where(target => target.id == field.to_int())
        is some(found) {
      <NewControl action={action} target={found}/>
    }
  }
}

view OldControls(action: Action, on.change: List<Id>) {
  var search = ""
  live chosen =
    action.old_controls.filter_map(id => workspace.setup.source.control(id).map(option_for))
  live options = workspace.setup.source.controls.map(option_for)
    .filter(option => unicode.lower(option.label).contains(unicode.lower(@search)))

  <combobox.MultiSelect
    aria-label="Old controls for {action.name}"
    chosen={@chosen}
    options={@options}
    on.search={@search = value}
    on.change={on.change(value.filter_map(option => option.value.to_int()))}
  />
}

fn option_for(control: Control) -> combobox.Option {
  combobox.Option { value: "{control.id}", label: control.name() }
}

view NewControl(action: Action, target: Platform) {
  live rivals = clashes.rivals(action, workspace.setup, target).map(rival => rival.name)

  <div class="new-control">
    <Binding action={action.id} target={target}/>
    if not @rivals.is_empty() {
      <small class="danger">"Shared with {@rivals.join(", ")}"</small>
    }
  </div>
}

// Offers an action for each old control that the table mentions, but that has none.
view Unmapped() {
  live unmapped = workspace.setup.source.controls.filter(control => {
    has_action = workspace.setup.actions.any(action => action.old_controls.has(control.id))
    not has_action and workspace.scans.any(scan => scan.names(control.id))
  })

  if not @unmapped.is_empty() {
    <div class="alert warning unmapped">
      "The table mentions these, and they have no action:"
      for control in @unmapped {
        <button
          class="small"
          aria-label="Add an action for {control.name()}"
          on.click={add([control.id])}
        >
          <Icon name={icons.plus}/> {control.name()}
        </button>
      }
    </div>
  }
}
