import test_tabs { css, open_tab }

with test_tabs

test "every line of the sample is previewed for PC" {
  tab = open_tab("/")
  expect tab.texts(css("td .new-text")) == [
    `Na moście trzymaj kciuk na myszy, {hero}.`,
    "Porusz myszą, aby się rozejrzeć.",
    "Naciśnij spację, aby przeskoczyć nad strumieniem.",
    "Skacz spacją, a uniki rób klawiszem Shift.",
    "Przeładuj kuszę klawiszem E albo otwórz skrzynię klawiszem E.",
    "Kliknij <b>lewym przyciskiem myszy</b>, aby strzelić. Bełty: %d.",
    "Utopiec śpi. Nie naciskaj spacji!",
    `Po naciśnięciu klawisza M zobaczysz mapę: {region}.`,
    "Poruszaj się klawiszami WASD.",
    "Przytrzymaj prawy przycisk myszy, aby wycelować.",
    "Spacja / Spację służy też do wspinaczki.",
    "[E] Zajrzyj do studni",
    "NACIŚNIJ SZYBKO KLAWISZ SHIFT!",
    "Naciśnij klawisz Enter, aby rozpocząć.",
    "[Enter] Wybierz [Esc] Wróć",
    `Zapisano grę w miejscu {0}.`,
    `No cóż, {hero}. Pora na plan Shift / B.`,
    "Las pamięta każdego, kto do niego wszedł.",
  ]
  expect tab.texts(css(".progress span")) == ["15 of 18 lines ready"]
  expect tab.texts(css(".segmented .badge")) == ["3", "2", "2"]
}

test "each platform has its own words, and the search finds old text too" {
  tab = open_tab("/")
  tab.type("Search", "Widok")
  tab.click("PlayStation")
  expect tab.texts(css("td .new-text"))
    == [`Po dotknięciu panelu dotykowego zobaczysz mapę: {region}.`]
  tab.type("Search", "TUT_COMBO")
  tab.click("Switch")
  expect tab.texts(css("td .old-text")) == ["Skacz przyciskiem A, a uniki rób przyciskiem B."]
  expect tab.texts(css("td .new-text")) == ["Skacz przyciskiem B, a uniki rób przyciskiem A."]
  expect tab.texts(css("td .badge")) == ["Rewritten"]
}

test "the lines can be filtered by their status" {
  tab = open_tab("/")
  tab.click("Filter by Status")
  tab.click("Needs a choice")
  expect tab.texts(css("td .line-id")) == ["HINT_CLIMB", "DLG_BABA_01"]
}

test "the badges' colors and the bar tell waiting lines from ready ones" {
  tab = open_tab("/")
  expect tab.texts(css("td .badge.danger")) == ["Shared button"]
  expect tab.texts(css("td .badge.warning")) == ["Needs a choice", "Needs a choice"]
  expect tab.count(css("td .badge.success")) == 13
  expect tab.attribute(css("progress"), "value") == "15"
  expect tab.attribute(css("progress"), "max") == "18"
}
