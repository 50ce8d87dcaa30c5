// Starts, saves and opens whole projects. Each of these is a step that Undo can take back.
import icons { Icon }
import json
import uploads
import widgets/dialog
import widgets/menus
import widgets/toasts
import ../navigation { Stage }
import ../rules/presets { Preset }
import ../rules/project { Project, example }
import ../workspace

pub view ProjectButtons() {
  <menus.Menu id="new-project" class="ghost">
    view label() { <Icon name={icons.file_plus}/> "New" }
    for preset in Preset.all {
      <menus.MenuItem
        on.click={start(Project { strings: "", setup: presets.new_setup(preset) }, :strings)}
      >
        "From {preset.label}"
      </menus.MenuItem>
    }
    <menus.MenuItem on.click={start(example, :review)}>"The sample game"</menus.MenuItem>
  </menus.Menu>
  <uploads.FileButton
    class="ghost"
    aria-label="Open a project"
    accept=".json"
    multiple={false}
    on.files={for file in value { open_project(file) }}
  >
    <Icon name={icons.folder_open}/>"Open"
  </uploads.FileButton>
  <button class="ghost" on.click={download()}><Icon name={icons.save}/>"Save a copy"</button>
}

// Says where a project came from, if it isn't the localizer's own.
pub view ProjectNotice() {
  if workspace.was_unreadable {
    <p class="danger" role="alert">
      "Your saved project couldn't be read, so this is the sample game."
    </p>
  } else if workspace.current.strings == example.strings {
    <p class="muted">
      "This is a sample game. "
      <button class="link" on.click={menus.open_menu("new-project")}>"Port your own"</button>
    </p>
  }
}

fn download() {
  Files.download(
    Files.from_bytes("button-prompts.json", "application/json", json.encode(workspace.current))
  )
}

action start(next: Project, stage: Stage) {
  skip if running

  if workspace.current != example {
    detail = "Undo can bring it back, until you close or reload the page."
    if not await dialog.confirm("Replace the open project?", detail: detail, accept: "Replace") {
      return
    }
  }

  workspace.change(it => it = next)
  navigation.go_to(stage)
}

action open_project(file: File) {
  queue if running

  text = await Files.read_text(file)
  if text is some(written) and json.try_decode<Project>(written) is some(opened) {
    start(opened, :review)
  } else {
    toasts.show(
      "{Files.name(file)} isn't a saved project. A string table opens under Strings.",
      kind: :error,
    )
  }
}
