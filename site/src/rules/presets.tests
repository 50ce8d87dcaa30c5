import ./helpers { Target, trial }

test "every ready-made control has all of its forms and verbs, but no picture" {
  setup = new_setup(Preset.all[each(0..Preset.all.size)])
  for control in setup.source.controls {
    expect control.forms.size == Form.all.size - 1 and not control.forms.has(:picture)
    expect Gesture.all.all(
      gesture => setup.verb_for(control, gesture)?.forms.size == VerbForm.all.size
    )
  }
}

test "a control with an unknown noun has only the name that was typed" {
  var setup = new_setup(:custom)
  expect new_control(edit setup, "wajcha").forms.values() == ["wajcha"]
}

test "only the sticks of an old Xbox come with other names, and each has its six cases" {
  preset = each(Preset.all)
  var setup = new_setup(preset)
  others = setup.source.controls.flat_map(control => control.other_names)
  expect others.size == if preset == :xbox { 6 } else { 0 }
  expect others.all(other => other.forms.size == 6)
  expect new_platform(edit setup, preset).controls.all(control => control.other_names.is_empty())
}

test "a stick is ported under each of its usual names" {
  line = trial("Użyj prawej gałki analogowej.", id: "TUT_1")
  expect Target.all.map(target => line.to(target).final else "")
    == ["Użyj myszy.", "Użyj prawego drążka.", "Użyj prawego drążka."]
  expect trial("Wychyl prawy drążek.").to(:pc).final == "Porusz myszą."
  expect trial("Steruj lewym drążkiem analogowym.").to(:pc).final == "Steruj klawiszami WASD."
}

test "a stick that's pressed under another name waits, and so does half of that name" {
  expect trial(each("Wciśnij lewy drążek.", "Użyj drążka.")).doubted_on() == Target.all
}

test "a pronoun goes by the stick's name in its line" {
  line = trial("Wychyl prawy drążek i przytrzymaj go.")
  expect line.doubted_on() == [Target.pc]
  expect line.status(:playstation) == :unchanged
}

test "two names of one stick aren't a shared button" {
  expect trial("Wychyl lewą gałkę, a potem puść lewy drążek.").to(:playstation).final
    == "Wychyl lewy drążek, a potem puść lewy drążek."
}
