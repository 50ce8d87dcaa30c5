import ./helpers { Target, trial }

test "a line waits on every platform if its other control has no noun of its own" {
  text = each(
    "Steruj lewą gałką, a celuj prawą.",
    "Przytrzymaj lewy + prawy spust.",
    "Przytrzymaj lewy/prawy spust.",
    "Naciśnij lewy lub <b>prawy spust</b>.",
    "Naciśnij prawy spust, aby użyć lewej ręki.",
  )
  expect trial(text).doubted_on() == Target.all
}

test "a second name, a direction or another sentence doesn't hold a line back" {
  expect trial("Steruj lewą gałką, a celuj prawą gałką.").to(:pc).final
    == "Steruj klawiszami WASD, a celuj myszą."
  expect trial("Wychyl lewą gałkę w prawo.").to(:playstation).final == "Wychyl lewy drążek w prawo."
  expect trial("Steruj lewą gałką. Skręć w prawą uliczkę.").to(:playstation).final
    == "Steruj lewym drążkiem. Skręć w prawą uliczkę."
}
