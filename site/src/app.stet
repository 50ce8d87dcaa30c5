import icons { Icon }
import ./views/review { Review }

view Page() {
  <div class="page">
    <header class="masthead dark">
      <h1><Icon name={icons.gamepad_2}/>"Button Prompt Porter"</h1>
      <p>"Rewrite a game's Polish prompts for a new controller, in the right case."</p>
    </header>
    <main><Review/></main>
  </div>
}
