test "every ready-made control has all of its forms and verbs" {
  setup = new_setup(Preset.all[each(0..Preset.all.size)])
  for control in setup.source.controls {
    expect control.forms.size == Form.all.size
    expect Gesture.all.all(
      gesture => setup.verb_for(control, gesture)?.forms.size == VerbForm.all.size
    )
  }
}

test "a control with an unknown noun has only the name that was typed" {
  var setup = new_setup(:custom)
  expect new_control(edit setup, "wajcha").forms.values() == ["wajcha"]
}
