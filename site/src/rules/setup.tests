const game = Setup {
  actions: [
    Action { id: 1, name: "Jump", old_controls: [10] },
    Action { id: 2, name: "Confirm", old_controls: [10], scope: "MENU_" },
    Action { id: 3, name: "Buy", old_controls: [10], scope: "MENU_SHOP_" },
    Action { id: 4, name: "Climb", old_controls: [11, 10] },
    Action { id: 5, name: "Back", old_controls: [12], scope: "MENU_" },
  ],
}

test "the longest scope that fits a line decides what a button does there" {
  expect game.actions_of(10, "MENU_START") == [2]
  expect game.actions_of(10, "MENU_SHOP_BUY") == [3]
}

test "actions whose scopes tie are all possible" {
  expect game.actions_of(10, "TUT_MENU_") == [1, 4]
}

test "a button has no action outside its scopes" { expect game.actions_of(12, "TUT_1").is_empty() }

test "a new name brings its own forms, apart from those that were typed" {
  var control = Control { id: 1 }
  control.set_form(:nominative, "klawisz E")
  control.set_form(:dative, "własna forma")
  control.set_form(:nominative, "klawisz Tab")
  expect control.forms.get(:instrumental) == "klawiszem Tab" and control.forms.get(:symbol) == "Tab"
  expect control.forms.get(:dative) == "własna forma"
  control.set_form(:nominative, "wajcha")
  expect control.forms.values().sorted() == ["wajcha", "własna forma"]
}

test "an other name gets its cases as a main one does, but no symbol" {
  var other = OtherName("przycisk RT")
  other.set_form(:dative, "własna forma")
  other.set_form(:nominative, "spust R2")
  expect Form.all.map(form => other.forms.get(form) else "")
    == ["spust R2", "spustu R2", "własna forma", "spust R2", "spustem R2", "spuście R2", "", ""]
}
