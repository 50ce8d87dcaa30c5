import ./sample

fn pairs(setup: Setup, target: Platform) -> List<Text> {
  setup.actions.flat_map(
    action => rivals(action, setup, target).map(rival => "{action.name}/{rival.name}")
  )
}

test "two actions on one key are rivals, but a menu's and the game's aren't" {
  setup = sample.game
  expect pairs(setup, setup.targets[0]) == ["Reload/Interact", "Interact/Reload"]
  expect pairs(setup, setup.targets[2]).is_empty()
}

test "actions that always shared a button aren't rivals" {
  var setup = sample.game
  setup.actions[9].scope = ""
  expect pairs(setup, setup.targets[1]).is_empty()
}

test "two controls with one name are one button" {
  var setup = sample.game
  setup.targets[1].controls[3].forms[:nominative] = "Kwadrat"
  expect pairs(setup, setup.targets[1]) == ["Reload/Interact", "Interact/Reload"]
}
