import ./presets

fn first_mention(line: Str) -> Mention { scan(line, Lexicon(presets.new_setup(:xbox))).mentions[0] }

test "a verb reaches its object past adverbs, counts and markup" {
  line = each(
    "Naciśnij przycisk A",
    "Naciśnij szybko dwa razy <b>przycisk A</b>",
    `Naciśnij {n} razy [A]`,
  )
  expect first_mention(line).verb?.at == 0
}

test "a verb doesn't reach past other words or a break" {
  expect first_mention(each("Puść linę przyciskiem A", "Puść. Przycisk A", `Puść\nPrzycisk A`)).verb
    is none
}

test "a negation is only certain right before the verb" {
  expect first_mention("Nie naciskaj RT").verb?.negations == [true]
  expect first_mention("Nie musisz naciskać RT").verb?.negations == [false, true]
  expect first_mention("Nie czekaj, naciśnij RT").verb?.negations == [false]
}

test "a lone letter may not be a button" {
  expect first_mention(each("A teraz uciekaj", "Czas na plan B")).may_be_ordinary
}

test "a letter after a verb or in brackets is a button" {
  expect not first_mention(each("Naciśnij A", "[A] Skok", "Strzał: RT")).may_be_ordinary
}

test "a name starts a sentence after the end of another, but not after a comma" {
  expect first_mention("Uwaga! <b>RT</b>").starts_sentence
  expect not first_mention("Uwaga, RT").starts_sentence
}
