import icons { Icon }
import widgets/dialog
import widgets/tabs
import widgets/toasts
import ./navigation { Stage }
import ./views/actions { Actions }
import ./views/exports { Exports }
import ./views/project_menu { ProjectButtons, ProjectNotice }
import ./views/review { Review }
import ./views/strings { Strings }
import ./views/words { Words }
import ./workspace

view Page() {
  <div class="page">
    <header class="masthead dark">
      <h1><Icon name={icons.gamepad_2}/>"Button Prompt Porter"</h1>
      <p>"Rewrite a game's Polish prompts for a new controller, in the right case."</p>
      <div class="row end">
        <ProjectButtons/>
        <button
          class="ghost icon"
          aria-label="Undo"
          title="Undo"
          disabled={not workspace.can_undo}
          on.click={workspace.step_back()}
        >
          <Icon name={icons.undo_2}/>
        </button>
        <button
          class="ghost icon"
          aria-label="Redo"
          title="Redo"
          disabled={not workspace.can_redo}
          on.click={workspace.step_forward()}
        >
          <Icon name={icons.redo_2}/>
        </button>
      </div>
    </header>
    <main>
      <div class="project-notice"><ProjectNotice/></div>
      <Stages/>
    </main>
    <dialog.ConfirmDialog/>
    <toasts.ToastList/>
  </div>
}

view Stages() {
  <tabs.Tabs
    id="stages"
    class="stages"
    aria-label="Stages"
    items={Stage.all}
    selected={navigation.stage}
    on.select={navigation.go_to(value)}
  >
    view label(stage) {
      <span class="step" aria-hidden="true">"{Int(stage) + 1}"</span> "{stage.label}"
    }
  </tabs.Tabs>
  <tabs.Panel id="stages" class="stage">
    match navigation.stage {
      :strings => <Strings/>
      :words => <Words/>
      :actions => <Actions/>
      :review => <Review/>
      :export => <Exports/>
    }
  </tabs.Panel>
}
