import icons { Icon }
import ./views/review { Review }
import ./workspace

view Page() {
  <div class="page">
    <header class="masthead dark">
      <h1><Icon name={icons.gamepad_2}/>"Button Prompt Porter"</h1>
      <p>"Rewrite a game's Polish prompts for a new controller, in the right case."</p>
      <div class="row end">
        <button
          class="ghost icon"
          aria-label="Undo"
          title="Undo"
          disabled={not workspace.can_undo}
          on.click={workspace.step_back()}
        >
          <Icon name={icons.undo_2}/>
        </button>
        <button
          class="ghost icon"
          aria-label="Redo"
          title="Redo"
          disabled={not workspace.can_redo}
          on.click={workspace.step_forward()}
        >
          <Icon name={icons.redo_2}/>
        </button>
      </div>
    </header>
    <main><Review/></main>
  </div>
}
