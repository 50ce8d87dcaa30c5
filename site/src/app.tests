import test_tabs { css, open_tab, wait }
import ./views/helpers { list_picture, open_with, progress }

with test_tabs

test "the example in README.md runs as shown" {
  set_time_limit(120s)
  tab = open_with(
    "TUT_JUMP=Naciśnij przycisk A, aby skoczyć.\nTUT_LOOK=Wychyl prawą gałkę, \{hero\}.\n"
      + "TUT_CLIMB=Przycisk A służy do wspinaczki."
  )
  expect tab.texts(css("td .badge")) == ["Rewritten", "Rewritten", "Needs a choice"]
  expect tab.is_visible("Choose Spację")
  for step in ["Choose Spacja", "Export", "Download strings.pc.txt"] { tab.click(step) }
  expect tab.downloads()[0].text().lines() == [
    "TUT_JUMP=Naciśnij spację, aby skoczyć.",
    `TUT_LOOK=Porusz myszą, {hero}.`,
    "TUT_CLIMB=Spacja służy do wspinaczki.",
  ]
}

test "every stage fits a phone" {
  set_time_limit(120s)
  tab = open_tab("/")
  tab.resize(390, 800)
  for stage in Stage.all {
    tab.click(stage.label)
    expect not tab.overflows_horizontally(css("html"))
  }
}

test "in a long table, Next waiting brings its line into view, and then leads to the export" {
  set_time_limit(120s)
  filler = List.filled_by(2000, number => "DLG_{number}=Las pamięta.").join("\n")
  tab = open_with("FIRST=Przycisk A to skok\n{filler}\nLAST=Znajdź przycisk A")
  expect progress(tab) == "2,000 of 2,002 lines ready"
  for step in ["Choose Spacja", "Next waiting", "Choose spację"] { tab.click(step) }
  wait(1s)
  expect tab.texts(css("td [aria-current]")) == ["LAST"]
  for step in ["Ready to export", "Download strings.pc.txt"] { tab.click(step) }
  expect tab.downloads()[0].text() == "FIRST=Spacja to skok\n{filler}\nLAST=Znajdź spację"
}

test "random use of any stage breaks nothing" {
  set_time_limit(240s)
  tab = open_tab("/")
  tab.click(each("Strings", "Words", "Actions", "Review"))
  tab.run_random_steps(40)
}

test "a long picture fits a phone, in Review and when it's refused" {
  set_time_limit(120s)
  picture = "<sprite=Assets_Interface_Controllers_Xbox_Buttons_Large_0001>"
  tab = open_with("TUT_1=Naciśnij {picture}")
  tab.resize(390, 800)
  list_picture(tab, "Xbox (old)", "przycisk A", picture)
  list_picture(tab, "Xbox (old)", "przycisk B", picture)
  expect not tab.overflows_horizontally(css("html"))
  list_picture(tab, "PC", "spacja", picture)
  tab.click("Review")
  for platform in ["PC", "Switch"] {
    tab.click(platform)
    expect not tab.overflows_horizontally(css("html"))
  }
}
