import ./helpers { Target, trial }

test "an adjective after a name holds its line back" {
  text = each(
    "Użyj lewej gałki analogowej, aby się poruszać.",
    "Użyj <b>lewej gałki</b> analogowej, aby iść.",
    "Wychyl lewą gałkę analogową, aby iść.",
  )
  expect trial(text).doubted_on() == Target.all
}

test "an adverb after a name doesn't, nor a word past a comma" {
  expect trial("Użyj lewej gałki ponownie.").to(:pc).final == "Użyj klawiszy WASD ponownie."
  expect trial("Steruj lewą gałką, drogą na północ.").to(:pc).final
    == "Steruj klawiszami WASD, drogą na północ."
}

test "a neuter name has another gender than a masculine one" {
  line = trial("Znajdź czerwony przycisk B.")
  expect line.doubted_on() == [Target.playstation]
  expect line.to(:pc).final == "Znajdź czerwony klawisz Shift."
  expect line.to(:switch).final == "Znajdź czerwony przycisk A."
}
