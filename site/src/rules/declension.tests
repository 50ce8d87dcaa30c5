fn cases(name: Str) -> Text? { (try decline(name)).values().join(", ") }

test "a label after the noun stays as it is" {
  expect cases("klawisz E")
    == "klawisz E, klawisza E, klawiszowi E, klawisz E, klawiszem E, klawiszu E"
}

test "an adjective agrees with its noun, on either side of it" {
  expect cases("lewa gałka")
    == "lewa gałka, lewej gałki, lewej gałce, lewą gałkę, lewą gałką, lewej gałce"
  expect decline("panel dotykowy")?.get(:genitive) == "panelu dotykowego"
  expect decline("Lewy przycisk myszy")?.get(:instrumental) == "lewym przyciskiem myszy"
}

test "nothing is suggested for a name without a known noun" {
  expect decline(each("", "lewy", "wajcha", "duży przycisk")) is none
}

test "an adjective that it can't decline isn't left in the nominative" {
  expect decline(each("klawisze kierunkowe", "spust adaptacyjny", "klawisz funkcyjny F1")) is none
}
