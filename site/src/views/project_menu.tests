import test_tabs { BrowserTab, css, open_tab, role }
import ../rules/helpers as rule_helpers { Target, trial }
import ./helpers { add_lead_in, add_phrase, list_picture, open_with, progress, uses }

with test_tabs

// Where a saved project comes from: the browser's own storage, or a copy that she opens.
type Source = storage | file

fn open_file(tab: BrowserTab, name: Str, contents: [u8]) {
  tab.add_file(name, "application/json", contents)
  tab.type(css("input[type=file]"), name)
}

fn open_saved(saved: Str, source: Source) -> BrowserTab {
  tab = open_tab("/")
  match source {
    :storage => {
      tab.store(:local, "project", saved)
      tab.reload()
    }
    :file => open_file(tab, "saved.json", saved.bytes)
  }

  tab
}

// Opens the tab's own project again. Its first download has to be the copy that she saved.
fn reopen(tab: BrowserTab, source: Source) {
  match source {
    :storage => tab.reload()
    :file => {
      for step in ["New", "The sample game", "Replace"] { tab.click(step) }
      open_file(tab, "copy.json", tab.downloads()[0].body)
    }
  }
}

test "a game is ported from nothing, with two buttons swapped" {
  set_time_limit(120s)
  tab = open_tab("/")
  for step in ["Port your own", "From PlayStation", "Review"] { tab.click(step) }
  expect tab.is_visible("There's no platform to port to yet. Add one under Words.")
  tab.click("Strings")
  tab.type("String table", `OK = Naciśnij krzyżyk, {name}, albo wróć kółkiem.`)
  for step in ["Words", "Add a platform"] { tab.click(step) }
  tab.click(role(:menuitem, "PlayStation"))
  for step in ["Actions", "Add an action for krzyżyk", "Add an action for kółko"] {
    tab.click(step)
  }

  tab.type("New action on PlayStation", "kółko")
  tab.type("New action 2 on PlayStation", "krzyżyk")
  for step in ["Export", "Download strings.playstation.txt"] { tab.click(step) }
  expect tab.downloads()[0].text() == `OK = Naciśnij kółko, {name}, albo wróć krzyżykiem.`
}

test "her work is only replaced if she agrees, and a saved copy brings it back" {
  tab = open_tab("/")
  for step in ["TUT_LOOT", "Approve as shown", "Save a copy", "New", "The sample game", "Cancel"] {
    tab.click(step)
  }

  expect progress(tab) == "16 of 18 lines ready"
  for step in ["New", "The sample game", "Replace"] { tab.click(step) }
  expect progress(tab) == "15 of 18 lines ready"
  open_file(tab, "copy.json", tab.downloads()[0].body)
  expect progress(tab) == "16 of 18 lines ready"
}

test "a file that isn't a project changes nothing" {
  tab = open_tab("/")
  open_file(tab, "other.json", `{}`.bytes)
  expect tab.is_visible("other.json isn't a saved project. A string table opens under Strings.")
  expect tab.is_disabled("Undo")
}

test "she's told if her saved project is damaged" {
  tab = open_saved("[", :storage)
  expect tab.is_visible("Your saved project couldn't be read, so this is the sample game.")
}

test "she can go on working when the browser's storage is full" {
  tab = open_tab("/")
  tab.set_storage_full(true)
  for step in ["TUT_LOOT", "Approve as shown"] { tab.click(step) }
  expect progress(tab) == "16 of 18 lines ready"
}

test "a project with all three kinds of entry exports the same tables once it's opened again" {
  set_time_limit(120s)
  tab = open_with("TUT_1=Użyj przycisku RT i użyj przycisku B.\nDLG_1=A teraz?")
  add_lead_in(tab, "użyj", "genitive")
  add_phrase(tab, "A", "DLG_")
  tab.click("prawy spust")
  tab.type("What else the game calls it", "przycisk RT")
  for step in ["Add the name", "Save a copy"] { tab.click(step) }
  reopen(tab, each(Source.all))
  tab.click("Export")
  for (platform, wanted) in [
    ("pc", "lewego przycisku myszy i użyj klawisza Shift"),
    ("playstation", "przycisku R2 i użyj kółka"),
    ("switch", "przycisku ZR i użyj przycisku A"),
  ] {
    tab.click("Download strings.{platform}.txt")
    expect tab.downloads().last()?.text() == "TUT_1=Użyj {wanted}.\nDLG_1=A teraz?"
  }
}

// "Save a copy" wrote this before the page had entries.
const project_before_entries: Str = embed "project_before_entries.json"

test "a project from before there were entries opens with none, and with every line as it was" {
  set_time_limit(120s)
  tab = open_saved(project_before_entries, each(Source.all))
  expect tab.texts(css("td .badge"))
    == ["Rewritten", "Approved", "Needs a look", "Needs a choice", "Unchanged"]
  expect tab.texts(css("td .new-text")) == [
    "Użyj kółka.",
    "Rusz lewym drążkiem.",
    "Użyj lewego drążka.",
    "Użyj kwadratu / kwadracie.",
    "A teraz?",
  ]
  for step in ["Words", "lewa gałka"] { tab.click(step) }
  expect uses(tab).is_empty() and tab.count(css(".other-names [aria-expanded]")) == 0
}

test "a project with pictures exports the same table once it's opened again" {
  set_time_limit(120s)
  tab = open_with("id,pl\nTUT_1,Naciśnij <sprite=1>.")
  list_picture(tab, "Xbox (old)", "przycisk A", "<sprite=1>")
  list_picture(tab, "PlayStation", "krzyżyk", `<sprite name="ps_cross">`)
  for step in ["Save a copy", "Export", "Download strings.playstation.csv"] { tab.click(step) }
  wanted = "id,pl\n" + `TUT_1,"Naciśnij <sprite name=""ps_cross"">."`
  expect tab.downloads()[1].text() == wanted
  reopen(tab, each(Source.all))
  for step in ["Export", "Download strings.playstation.csv"] { tab.click(step) }
  expect tab.downloads().last()?.text() == wanted
}

// The build before there were pictures wrote this.
const project_before_pictures: Str = embed "project_before_pictures.json"

test "a project from before there were pictures opens with none, and with her decisions and entries" {
  set_time_limit(120s)
  tab = open_saved(project_before_pictures, each(Source.all))
  expect tab.texts(css("td .badge")) == ["Rewritten", "Approved", "Rewritten", "Unchanged"]
  expect tab.texts(css("td .new-text")) == [
    "Użyj kwadratu.",
    `Wciśnij <sprite name="xbox_a"> albo kółko.`,
    "Za pomocą kółka.",
    "A teraz?",
  ]
  tab.click("Words")
  expect uses(tab) == ["1 mention", "1 mention"] and tab.value("Picture") == ""
}

test "a variable that a project has as a picture doesn't count, and Words says why" {
  set_time_limit(120s)
  var saved = trial(`Naciśnij przycisk B, {hero}.`, id: "TUT_1")
  saved.list(none, "A", `{name}`)
  saved.list(Target.pc, "Spacja", "<sprite=1>")
  saved.list(Target.switch, "B", `{hero}`)
  saved.approve(:pc, "Naciśnij klawisz Shift.")
  var project = Project {
    strings: "TUT_1={saved.line.text}\nTUT_2=Witaj, \{name\}!",
    setup: saved.setup,
  }

  project.decisions[saved.line] = saved.decisions
  tab = open_saved(json.encode(project), :file)
  for (platform, first) in [
    ("PC", "Needs a look"), ("PlayStation", "Rewritten"), ("Switch", "Rewritten"),
  ] {
    tab.click(platform)
    expect tab.texts(css("td .badge")) == [first, "Unchanged"]
  }

  for step in ["Words", "PC", "spacja"] { tab.click(step) }
  expect tab.value("Picture") == "<sprite=1>"
  expect tab.has_text(css(".unusable"), "no longer count as pictures. Each is or holds a variable")
  expect tab.texts(css(".unusable li"))
    == [`{name}, for „przycisk A” on Xbox`, `{hero}, for „przycisk B” on Switch`]
  list_picture(tab, "Xbox (old)", "przycisk A", "")
  list_picture(tab, "Switch", "przycisk B", "<sprite=41>")
  expect tab.count(css(".unusable")) == 0
}
