import ./helpers { Target, trial }

test "a stick that's pressed waits on every platform" {
  expect trial(each("Wciśnij lewą gałkę, aby biec.", "Wciśnij LS, aby biec.")).doubted_on()
    == Target.all
}

test "a stick that's tilted is ready, and so is a trigger that's pressed" {
  expect trial("Wychyl lewą gałkę, aby iść.").to(:playstation).final
    == "Wychyl lewy drążek, aby iść."
  expect trial("Wciśnij prawy spust, aby strzelić.").to(:playstation).final
    == "Wciśnij przycisk R2, aby strzelić."
}
