import test_tabs { css, open_tab, role }
import ../rules/sample
import ./helpers { open_with, prompt, status }

with test_tabs

test "actions that share a button are marked until one moves" {
  tab = open_tab("/")
  tab.click("Actions")
  expect tab.texts(css(".new-control small")) == ["Shared with Interact", "Shared with Reload"]
  tab.type("Reload on PC", "klawisz R")
  expect tab.count(css(".new-control small")) == 0
}

test "a button with two jobs and nothing to tell them apart asks which is meant" {
  tab = open_with("ONE=Naciśnij przycisk A")
  tab.click("Actions")
  tab.type("Identifiers for Confirm", "")
  tab.click("Review")
  expect tab.texts(css(".choices strong")) == ["spację", "klawisz Enter"]
}

test "a control that has lost its action is offered a new one" {
  tab = open_with("ONE=Przeładuj przyciskiem X")
  tab.click("Actions")
  tab.click("Remove Reload")
  tab.click("Add an action for przycisk X")
  expect tab.is_focused("Name of New action")
  tab.type("Name of New action", "Load")
  tab.press("enter")
  tab.type("Load on PC", "klawisz Q")
  tab.click("Review")
  expect prompt(tab) == "Przeładuj klawiszem Q"
}

test "two old buttons with one action clash in a line that names both" {
  tab = open_with("ONE=Otwórz przyciskiem X lub przyciskiem LB")
  tab.click("Actions")
  tab.type("Old controls for Reload", "lb")
  tab.click(role(:option, "przycisk LB"))
  tab.click("Review")
  expect status(tab) == "Shared button"
  expect tab.is_visible("This line named two buttons for Reload, and would now name one twice.")
}

test "an action keeps its name if that's left blank" {
  tab = open_tab("/")
  tab.click("Actions")
  tab.type("Name of Jump", "  ")
  tab.press("enter")
  expect tab.value("Name of Jump") == "Jump"
}

test "each action shows its old control and its new ones" {
  tab = open_tab("/")
  tab.click("Actions")
  expect tab.texts(css(".chip"))[2].starts_with("przycisk A")
  for at, symbol in ["Spacja", "✕", "B"] {
    target = sample.game.targets[at]
    expect tab.value("Jump on {target.name}") == "{sample.with_symbol(target, symbol)}"
  }
}

test "each action shows which identifiers it's for" {
  tab = open_tab("/")
  tab.click("Actions")
  expect tab.value("Identifiers for Jump") == "" and tab.value("Identifiers for Confirm") == "MENU_"
}
