// The stage in which the localizer supplies each platform's controls, and their verbs.
import icons { Icon }
import unicode
import widgets/menus
import ../rules/presets { Preset }
import ../rules/setup { Id, Platform, blank_cases, unused_name }
import ../workspace
import ./control_editor { ControlEditor, MissingCases }
import ./entries { Entries }
import ./text_cell { TextCell }
import ./unusable_pictures { UnusablePictures }
import ./verbs { Verbs }

pub view Words() {
  var chosen: Id? = none
  live shown =
    workspace.setup.targets.first_where(target => target.id == @chosen) else workspace.setup.source

  fn add_platform(preset: Preset) {
    workspace.change(it => {
      var target = presets.new_platform(edit it.setup, preset)
      target.name = unused_name(target.name, it.setup.targets.map(other => other.name))
      it.setup.targets.push(target)
    })

    @chosen = workspace.setup.targets.last()?.id
  }

  <hgroup>
    <h2>"Give each control its Polish forms"</h2>
    <p>
      "The old controller's forms are what the page looks for. A new platform's are what it writes."
    </p>
  </hgroup>
  <UnusablePictures/>
  <div class="row">
    <div class="segmented" role="group" aria-label="Platform">
      <button aria-pressed={@shown.id == workspace.setup.source.id} on.click={@chosen = none}>
        "{workspace.setup.source.name} (old)"
      </button>
      for target in workspace.setup.targets {
        <button aria-pressed={@shown.id == target.id} on.click={@chosen = target.id}>
          {target.name}
        </button>
      }
    </div>
    <menus.Menu>
      view label() { <Icon name={icons.plus}/> "Add a platform" }
      for preset in Preset.all {
        <menus.MenuItem on.click={add_platform(preset)}>{preset.label}</menus.MenuItem>
      }
    </menus.Menu>
  </div>
  <Controller key={@shown.id} platform={@shown}/>
  <Entries/>
  <Verbs/>
}

view Controller(platform: Platform) {
  var chosen: Id? = none
  live open =
    platform.controls.first_where(control => control.id == @chosen) else platform.controls.first()

  <div class="halves">
    <div class="stack">
      <div class="pad dark" role="group" aria-label="Controls">
        if platform.controls.is_empty() { <p class="muted">"There are no controls yet."</p> }
        for control in platform.controls {
          <button
            class="plain"
            aria-label={control.name()}
            aria-pressed={control.id == @open?.id}
            on.click={@chosen = control.id}
          >
            <span class="cap">{control.forms.get(:symbol) else "·"}</span>
            <span lang="pl">{control.name()}</span>
            in_others = control.other_names.sum(other => blank_cases(other.forms).size)
            <MissingCases count={blank_cases(control.forms).size + in_others}/>
          </button>
        }
      </div>
      <AddControl platform={platform} on.add={@chosen = value}/>
      <PlatformName platform={platform}/>
    </div>
    if @open is some(control) {
      <ControlEditor key={control.id} platform={platform} control={control}/>
    }
  </div>
}

view AddControl(platform: Platform, on.add: Id) {
  var typed = ""
  live name: Text = unicode.trim(@typed)
  live is_taken = platform.controls.any(control => control.is_called(@name))

  fn add() {
    new_name = copy @name
    workspace.change(it => {
      control = presets.new_control(edit it.setup, new_name)
      it.setup.change_platform(platform.id, changed => changed.controls.push(control))
    })

    @typed = ""
    on.add(workspace.setup.last_id)
  }

  <form class="field-row" on.submit={add()}>
    <label>
      "Another control" <input lang="pl" placeholder="przycisk L3" value={edit @typed}/>
    </label>
    <button disabled={@name.is_empty() or @is_taken}>
      if @is_taken { "Already listed" } else { "Add the control" }
    </button>
  </form>
}

view PlatformName(platform: Platform) {
  // A target's name goes in its file's, so no two can have the same one.
  fn rename(wanted: Str) {
    if wanted.is_empty() { return }
    others = workspace.setup.targets.filter(target => target.id != platform.id)
    name = unused_name(wanted, others.map(target => target.name))
    workspace.change(it => it.setup.change_platform(platform.id, changed => changed.name = name))
  }

  fn remove() {
    workspace.change(it => it.setup.targets.retain(target => target.id != platform.id))
  }

  <div class="field-row">
    <label>"Platform's name" <TextCell text={platform.name} on.save={rename(value)}/></label>
    if platform.id != workspace.setup.source.id {
      <button on.click={remove()}>"Remove the platform"</button>
    }
  </div>
}
