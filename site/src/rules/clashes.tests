import ./helpers { trial }
import ./sample

fn pairs(setup: Setup, target: Platform) -> List<Text> {
  setup.actions.flat_map(
    action => rivals(action, setup, target).map(rival => "{action.name}/{rival.name}")
  )
}

test "two actions on one key are rivals, but a menu's and the game's aren't" {
  setup = sample.game
  expect pairs(setup, setup.targets[0]) == ["Reload/Interact", "Interact/Reload"]
  expect pairs(setup, setup.targets[2]).is_empty()
}

test "actions that always shared a button aren't rivals" {
  var setup = sample.game
  setup.actions[9].scope = ""
  expect pairs(setup, setup.targets[1]).is_empty()
}

test "two controls with one name are one button" {
  var setup = sample.game
  setup.targets[1].controls[3].forms[:nominative] = "Kwadrat"
  expect pairs(setup, setup.targets[1]) == ["Reload/Interact", "Interact/Reload"]
}

test "a line waits where two of its buttons have become one" {
  line = trial("Przeładuj przyciskiem X, otwórz przyciskiem Y")
  expect line.to(:pc).clash is not none and line.to(:pc).final is none
  expect line.to(:playstation).final == "Przeładuj kwadratem, otwórz trójkątem"
}

test "naming one button twice is no clash" {
  expect trial("[X] Przeładuj przyciskiem X").to(:pc).final == "[E] Przeładuj klawiszem E"
}
