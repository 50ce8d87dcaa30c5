import ../rules/setup { Id, Platform }
import ../workspace

// Chooses the control for an action on one platform.
pub view Binding(action: Id, target: Platform) {
  live bound = target.control_for(action)?.id

  fn bind(control: Id?) {
    workspace.change(
      it => it.setup.change_platform(target.id, platform => platform.bind(action, control))
    )
  }

  <select
    aria-label="{workspace.setup.action_name(action)} on {target.name}"
    class.missing={@bound is none}
    value={if @bound is some(id) { "{id}" } else { "" }}
    on.change={bind(value.to_int())}
  >
    <option value="">"Choose…"</option>
    for control in target.controls { <option value="{control.id}">{control.name()}</option> }
  </select>
}
