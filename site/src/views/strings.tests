import test_tabs { BrowserTab, css, open_tab }
import ./helpers { open_with, progress, prompt, status }

with test_tabs

// Strings has to be the open stage.
fn open_file(tab: BrowserTab, text: Str) {
  tab.add_file("game.txt", "text/plain", text.bytes)
  tab.type(css("main input[type=file]"), "game.txt")
}

test "a pasted table is counted" {
  tab = open_with("ONE=[B] %s, [B] %d, <b>RT</b>\nTWO=RT %s\nTHREE=Nic")
  tab.click("Strings")
  expect tab.texts(css(".stats dd")) == ["3", "4", "5"]
  expect tab.texts(css(".list li")) == ["prawy spust 2 lines", "przycisk B 1 line"]
}

test "a damaged table says where, and nothing is exported from it" {
  tab = open_with("ONE\tRT\nTWO RT")
  expect progress(tab) == "0 of 0 lines ready"
  expect tab.is_visible("The string table can't be read. See why under Strings.")
  tab.click("Export")
  expect tab.count(css(".empty")) == 1 and tab.count(css("article")) == 0
  tab.click("Strings")
  expect tab.is_visible("Line 2 has no text after its identifier. Is a separator missing?")
}

test "the column with the text can be chosen" {
  tab = open_with("id,source,target\nONE,Fire,Ognia: RT")
  expect prompt(tab) == "Fire"
  tab.click("Strings")
  tab.type("Column with the Polish text", "target")
  tab.click("Review")
  expect prompt(tab) == "Ognia: LPM"
}

test "an answer follows its line into a newer table, unless the text has changed" {
  tab = open_with("ONE=Przycisk A to skok")
  tab.click("Choose Spacja")
  tab.click("Strings")
  tab.type("String table", "NEW=Nic\nONE=Przycisk A to skok")
  tab.click("Review")
  expect progress(tab) == "2 of 2 lines ready"
  tab.click("Strings")
  tab.type("String table", "ONE=Przycisk A znajdziesz niżej")
  tab.click("Review")
  expect status(tab) == "Needs a choice"
}

test "a burst of typing is one step of Undo" {
  tab = open_tab("/")
  tab.click("Strings")
  for text in ["A", "A=", "A=x"] { tab.type("String table", text) }
  tab.click("Undo")
  expect tab.texts(css(".stats dd"))[0] == "18" and tab.is_disabled("Undo")
}

test "a dropped file is read only if it's UTF-8" {
  tab = open_tab("/")
  tab.click("Strings")
  tab.add_file("good.txt", "text/plain", "A=żuk".bytes)
  tab.add_file("bad.txt", "text/plain", [65, 61, 0xbf])
  tab.drop_files("String table", ["good.txt"])
  tab.drop_files("String table", ["bad.txt"])
  expect tab.is_visible("bad.txt isn't UTF-8 text. Save it as UTF-8, and try again.")
  expect tab.value("String table") == "A=żuk"
}

test "an opened file picks its own column, and is exported with its mark and line ends" {
  tab = open_with("id,source,target\nONE,Fire,Ognia: RT")
  tab.click("Strings")
  tab.type("Column with the Polish text", "target")
  open_file(tab, "\u{feff}id;pl;en\r\nONE;Ognia: RT;Fire: RT\r\n")
  for step in ["Export", "Download strings.pc.csv"] { tab.click(step) }
  expect tab.downloads()[0].body == "\u{feff}id;pl;en\r\nONE;Ognia: LPM;Fire: RT\r\n".bytes
}

test "a first line that names a button is ported, though it starts as a header would" {
  tab = open_with("KEY,Weź klucz przyciskiem X\nDOOR,Otwórz drzwi")
  for step in ["Export", "Download strings.pc.csv"] { tab.click(step) }
  expect tab.downloads()[0].text() == "KEY,Weź klucz klawiszem E\nDOOR,Otwórz drzwi"
}

test "a column that was chosen for one table isn't ported in place of another's Polish" {
  tab = open_with("id,source,target\nONE,Fire,Ognia: RT")
  tab.click("Strings")
  tab.type("Column with the Polish text", "target")
  tab.type("String table", "")
  tab.paste("String table", "id,pl,note\nONE,Ognia: RT,krótko")
  for step in ["Export", "Download strings.pc.csv"] { tab.click(step) }
  expect tab.downloads()[0].text() == "id,pl,note\nONE,Ognia: LPM,krótko"
}

test "in a newer table, her choice of column goes by its heading" {
  set_time_limit(120s)
  tab = open_with("id,source,target\nONE,Fire,Ognia: RT")
  tab.click("Strings")
  tab.type("Column with the Polish text", "target")
  tab.reload()
  for table in [
    "id,source,target\nONE,Fire,Strzał: RT",
    "id,target,source\nONE,Strzał: RT,Fire",
    "id,source,pl,target\nONE,Fire,Ognia: RT,Strzał: RT",
    "id,en,de,pl\nONE,Fire,Feuer,Strzał: RT",
    "ONE,Strzał: RT,krótko",
  ] {
    tab.click("Strings")
    tab.type("String table", table)
    tab.click("Review")
    expect prompt(tab) == "Strzał: LPM"
  }
}

test "a continued line that starts with a button stops the table from being read" {
  tab = open_with("TUT_HELP=Sterowanie:\n[A] Skok")
  tab.click("Strings")
  expect tab.is_visible("Line 2 has no text after its identifier. Is a separator missing?")
}

test "a section's heading isn't a line, and is exported as it was" {
  tab = open_with("[menu] ; główne\n[A]\nTUT_B=Naciśnij przycisk B.")
  expect progress(tab) == "1 of 1 line ready"
  for step in ["Export", "Download strings.playstation.txt"] { tab.click(step) }
  expect tab.downloads()[0].text() == "[menu] ; główne\n[A]\nTUT_B=Naciśnij kółko."
}

test "a row that's added in the page leaves the file's line ends, and ends as they do" {
  tab = open_tab("/")
  tab.click("Strings")
  file = "id,pl\r\nTUT_A,Naciśnij przycisk A.\r\nTUT_B,\"Raz\nDwa\"\r\n"
  open_file(tab, file)
  tab.press_in("String table", "ctrl+end")
  tab.paste("String table", "TUT_C,Trzy")
  tab.press("enter")
  for step in ["Export", "Download strings.playstation.csv"] { tab.click(step) }
  expect tab.downloads()[0].body
    == "id,pl\r\nTUT_A,Naciśnij krzyżyk.\r\nTUT_B,\"Raz\nDwa\"\r\nTUT_C,Trzy\r\n".bytes
}

// Keys that she presses at the start of the second row, and the bytes that they change.
table Keys      | pressed: Str        | before: Str | after: Str {
  typing        | "end x y"           | "Nic"       | "Nicxy"
  new_row       | "end enter n , x"   | "Nic\n"     | "Nic\nn,x\r\n"
  removed_row   | "shift+down delete" | "ONE,Nic\n" | ""
  break_in_cell | "down end enter x"  | "Raz\r\n"   | "Raz\r\nx\n"
  undone        | "ctrl+a x ctrl+z"   | "Nic"       | "Nic"
}

test "whatever she does in the field, the rest of her file keeps its bytes" {
  set_time_limit(120s)
  keys = each(Keys.all)
  file = "\u{feff}id,pl\r\nONE,Nic\nTWO,\"Raz\r\nDwa\rTrzy\"\r\nEND,Koniec\n"
  tab = open_tab("/")
  tab.click("Strings")
  open_file(tab, file)
  tab.focus("String table")
  for key in "ctrl+home down {keys.pressed}".words() { tab.press(key) }
  for step in ["Export", "Download strings.pc.csv"] { tab.click(step) }
  expect tab.downloads()[0].body == file.replace(keys.before, keys.after).bytes
}

test "rewording a line leaves the line breaks that it had" {
  tab = open_tab("/")
  tab.click("Strings")
  open_file(tab, "id,pl\r\nONE,\"Raz\r\nDwa\"\r\n")
  for step in ["Review", "Reword"] { tab.click(step) }
  tab.focus("Your wording")
  for key in ["ctrl+home", "x", "y"] { tab.press(key) }
  for step in ["Use this wording", "Export", "Download strings.pc.csv"] { tab.click(step) }
  expect tab.downloads()[0].body == "id,pl\r\nONE,\"xyRaz\r\nDwa\"\r\n".bytes
}

fn open_rows(separator: Str, end: Str) -> BrowserTab {
  tab = open_tab("/")
  tab.click("Strings")
  file = "TUT_1=Witaj|MENU_1=Naciśnij przycisk A.|HUD.RT=Strzał|"
    .replace("=", separator)
    .replace("|", end)
  open_file(tab, file)
  tab
}

test "a file whose rows end in a CR alone is refused for its line ends, in every layout" {
  tab = open_rows(each("=", ",", "\t"), "\r")
  expect tab.texts(css(".alert")) == [
    "Line 1 ends in a CR alone, so the table can't be read. Save the file with LF or CRLF line ends, and open it again.",
  ]
  tab.click("Export")
  expect tab.count(css(".empty")) == 1 and tab.count(css("article")) == 0
}

test "the same rows with CRLF are three lines, and keep their identifiers and ends" {
  (separator, ending) = each(("=", "txt"), (",", "csv"), ("\t", "tsv"))
  tab = open_rows(separator, "\r\n")
  expect tab.texts(css(".stats dd"))[0] == "3"
  for step in ["Export", "Download strings.pc.{ending}"] { tab.click(step) }
  wanted = "TUT_1=Witaj\r\nMENU_1=Naciśnij klawisz Enter.\r\nHUD.RT=Strzał\r\n"
  expect tab.downloads()[0].body == wanted.replace("=", separator).bytes
}

test "a file of tabs with a stray quote and cells of two lines is exported byte for byte" {
  file = "id\tpl\tnote\r\nTUT_1\tKarczma \"Pod Dębem\"\tx\r\n"
    + "TUT_2\t\"Uwaga, \"\"Rysiu\"\"!\nNaciśnij przycisk B.\"\t\"unik\n\"\"szybki\"\"\""
  tab = open_tab("/")
  tab.click("Strings")
  open_file(tab, file)
  for step in ["Export", "Download strings.pc.tsv"] { tab.click(step) }
  expect tab.downloads()[0].body == file.replace("przycisk B", "klawisz Shift").bytes
}

test "the line that ends in a CR alone is counted past a cell of two lines" {
  tab = open_tab("/")
  tab.click("Strings")
  open_file(
    tab,
    "TUT_1\tKarczma \"Pod Dębem\"\nTUT_2\t\"Uwaga!\nWitaj\"\nTUT_3\tWitaj\rTUT_4\tWitaj\n",
  )
  expect tab.texts(css(".alert")) == [
    "Line 4 ends in a CR alone, so the table can't be read. Save the file with LF or CRLF line ends, and open it again.",
  ]
}
