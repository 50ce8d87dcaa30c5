import ./helpers { Trial, trial }

// What's proposed for the line's last mention.
fn proposed(line: Trial) -> Proposal? {
  scan = line.scan()
  at = scan.mentions[scan.mentions.size - 1].at
  propose(line.to(:playstation).slots[at], at, scan, line.line.id, line.setup, Lexicon(line.setup))
}

test "a chosen case is proposed for the word that leads to the name, if there is one" {
  (text, words) = each(
    ("UŻYJ przycisku B", some("użyj")),
    ("Unik za pomocą <b>przycisku B</b>", some("pomocą")),
    ("Użyj dwa razy przycisku B", some("użyj")),
    ("Uwaga, teraz przycisku B", some("teraz")),
    ("Uwaga: przycisku B", none),
    ("przycisku B", none),
  )
  var line = trial(text)
  expect proposed(line) is none
  line.choose(:playstation, "kółku")
  expect proposed(line)
    == words.map(found => Proposal { verdict: :in_case(:locative), words: found })
}

test "Not a button is proposed for the mention, as it's written" {
  var line = trial("Oto PRZYCISK\nA w windzie")
  line.decisions.answers[4] = [:ordinary_word]
  expect proposed(line) == Proposal { verdict: :ordinary, words: "PRZYCISK A" }
}

test "nothing is proposed for a choice of action, or of a symbol" {
  (text, name) = each(("Skacz przyciskiem A", "spacją"), ("Plan A", "Spacja"))
  var line = trial(text)
  line.setup.actions[9].scope = ""
  line.choose(:pc, name)
  expect line.to(:pc).final is not none and proposed(line) is none
}

test "once a proposal is added, it gives her answer by itself, and isn't proposed again" {
  (text, name) = each(("Użyj znowu przycisku B", "kółka"), ("Plan B", "B"))
  var line = trial(text)
  line.choose(:playstation, name)
  answered = line.to(:playstation).final
  proposal = proposed(line) else panic("she has answered")
  proposal.add_to(edit line.setup)
  expect proposal.is_listed(line.setup) and proposed(line) is none
  line.decisions.answers.clear()
  expect line.to(:playstation).final == answered
}
