import test_tabs { BrowserTab, css, open_tab }
import ../rules/grammar { Form }
import ../rules/helpers as rule_helpers { old_name }
import ./helpers { open_with }

with test_tabs

test "no table is offered while its lines wait" {
  tab = open_tab("/")
  tab.click("Export")
  expect tab.texts(css(".held"))
    == ["3 lines wait for you", "2 lines wait for you", "2 lines wait for you"]
  expect not tab.is_visible("Download strings.playstation.tsv")
  tab.click("Review PlayStation")
  expect tab.texts(css("#inspector h2")) == ["TUT_SAFETY"]
}

test "a finished platform's table is downloaded and copied whole" {
  tab = open_tab("/")
  for step in [
    "PlayStation",
    "TUT_SAFETY",
    "Choose prawym drążku",
    "Next waiting",
    "Choose B",
    "Export",
  ] {
    tab.click(step)
  }

  expect tab.texts(css(".tally")) == [
    "13 rewritten · 0 approved · 3 unchanged",
    "15 rewritten · 0 approved · 3 unchanged",
    "13 rewritten · 0 approved · 5 unchanged",
  ]

  expect tab.texts(css(".file"))[0].contains("Skacz krzyżykiem, a uniki rób kółkiem.")
  tab.click("Download strings.playstation.tsv")
  tab.click("Copy the PlayStation table")
  file = tab.downloads()[0]
  expect file.name == "strings.playstation.tsv" and tab.copied() == file.text()
  expect file.text().replace("\t", "|").lines() == [
    "id|pl",
    `TUT_SAFETY|Na moście trzymaj kciuk na prawym drążku, {hero}.`,
    "TUT_LOOK|Wychyl prawy drążek, aby się rozejrzeć.",
    "TUT_JUMP|Naciśnij krzyżyk, aby przeskoczyć nad strumieniem.",
    "TUT_COMBO|Skacz krzyżykiem, a uniki rób kółkiem.",
    "TUT_LOOT|Przeładuj kuszę kwadratem albo otwórz skrzynię trójkątem.",
    "TUT_SHOOT|Naciśnij <b>przycisk R2</b>, aby strzelić. Bełty: %d.",
    "TUT_SNEAK|Utopiec śpi. Nie naciskaj krzyżyka!",
    `TUT_MAP|Po dotknięciu panelu dotykowego zobaczysz mapę: {region}.`,
    "TUT_WALK|Poruszaj się lewym drążkiem.",
    "TUT_AIM|Przytrzymaj przycisk L2, aby wycelować.",
    "HINT_CLIMB|Krzyżyk służy też do wspinaczki.",
    "HUD_WELL|[△] Zajrzyj do studni",
    "QTE_STRZYGA|NACIŚNIJ SZYBKO KÓŁKO!",
    "MENU_START|Naciśnij krzyżyk, aby rozpocząć.",
    "MENU_FOOTER|[✕] Wybierz  [○] Wróć",
    `MENU_SAVED|Zapisano grę w miejscu {0}.`,
    `DLG_BABA_01|No cóż, {hero}. Pora na plan B.`,
    "DLG_BABA_02|Las pamięta każdego, kto do niego wszedł.",
  ]
}

test "wording that a newer table can't hold is named, and not exported" {
  tab = open_with("id,pl\nONE,Nic\nTWO,Skacz przyciskiem A")
  for step in ["TWO", "Reword"] { tab.click(step) }
  tab.type("Your wording", " Skacz spacją")
  for step in ["Use this wording", "Export", "Download strings.pc.csv", "Strings"] {
    tab.click(step)
  }

  expect tab.downloads()[0].text().contains(" Skacz spacją")
  tab.type("String table", "")
  tab.paste("String table", "ONE=Nic\nTWO=Skacz przyciskiem A")
  tab.click("Export")
  expect tab.texts(css(".held"))
    == ["This table has no quoting, so it can't hold the new text of TWO"]
  expect not tab.is_visible("Download strings.pc.txt")
}

test "a table isn't exported if its first line would become a header" {
  tab = open_with("ONE\tSkacz przyciskiem A")
  tab.click("Reword")
  tab.type("Your wording", "Tekst")
  for step in ["Use this wording", "Export"] { tab.click(step) }
  expect tab.texts(css(".held")) == ["The new table wouldn't read back with the same lines"]
}

test "a platform that waits leads to its own review" {
  platform = each("PC", "PlayStation", "Switch")
  tab = open_tab("/")
  for step in ["Export", "Review {platform}"] { tab.click(step) }
  expect tab.name_of(css(".segmented [aria-pressed=true]")) == platform
}

fn warnings(tab: BrowserTab) -> List<Text> {
  tab.click("Strings")
  under_strings = tab.texts(css(".other-columns li"))
  tab.click("Export")
  expect tab.texts(css(".other-columns li")) == under_strings
  under_strings
}

test "text after an unquoted comma is warned of, and the tables can still be downloaded" {
  tab = open_with(
    "TUT_A,Aby skoczyć, naciśnij przycisk A.\nTUT_B,Aby zrobić unik, naciśnij przycisk B."
  )
  expect warnings(tab) == ["Column 3: 2 rows, starting with TUT_A"]
  for platform in ["pc", "playstation", "switch"] { tab.click("Download strings.{platform}.csv") }
  expect tab.downloads().size == 3
}

test "the same texts in quotes are ported, with no warning" {
  tab = open_with(
    "TUT_A,\"Aby skoczyć, naciśnij przycisk A.\"\nTUT_B,\"Aby zrobić unik, naciśnij przycisk B.\""
  )
  expect warnings(tab).is_empty() and tab.count(css(".alert")) == 0
  tab.click("Download strings.playstation.csv")
  expect tab.downloads()[0].text()
    == "TUT_A,\"Aby skoczyć, naciśnij krzyżyk.\"\nTUT_B,\"Aby zrobić unik, naciśnij kółko.\""
}

test "a column of Polish is warned of until she chooses it" {
  tab = open_with("Key,Source,Translation\nTUT_A,Press RT,Pociągnij prawy spust.")
  expect warnings(tab) == ["Translation: 1 row, starting with TUT_A"]
  tab.click("Strings")
  tab.type("Column with the Polish text", "Translation")
  expect warnings(tab).is_empty()
  tab.click("Download strings.playstation.csv")
  expect tab.downloads()[0].text() == "Key,Source,Translation\nTUT_A,Press RT,Naciśnij przycisk R2."
}

test "each other column is warned of for just its rows that have a name, in whichever case" {
  var rows: List<Text> = ["id,en,pl,,notes,empty", "przycisk A,Press RT or [A],przyciskiem A,,,"]
  for form in Form.all {
    name = old_name("LS", form)
    rows.push("{form.name},{old_name("RT", :symbol)},Nic,{unicode.upper(name)},{name} i {name}")
  }

  rows.insert(2, "SHORT,Nothing,Nic")
  rows.insert(2, "NOTE,,Nic,gałka,przycisk Widok")
  expect warnings(open_with(rows.join("\n")))
    == ["Column 4: 6 rows, starting with nominative", "notes: 7 rows, starting with NOTE"]
}
