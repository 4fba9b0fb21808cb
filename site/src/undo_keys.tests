// Ctrl+Z and Ctrl+Shift+Z, wherever the cursor is.
import test_tabs { open_tab, role }
import ./driving { drawn, enter, figures_shown, select }

with test_tabs

test "the keys take back the latest change or typing, and never an entry in another field" {
  tab = open_tab("/")
  tab.click(role(:tab, "Site and rules"))
  enter(tab, "Frontage", "10")
  select(tab, "Main Road")
  tab.click("Width")
  for key in ["up", "enter", "ctrl+z"] { tab.press(key) }
  expect tab.value("Width") == "12" and tab.value("Frontage") == "10"
  expect figures_shown(tab)[..2] == ["26 of 73", "2,348 m²"]
  tab.press("ctrl+shift+z")
  expect tab.value("Width") == "13" and drawn(tab, ".selected") == "7150 0 1300 11700"

  tab.type("Width", "20")
  tab.press("ctrl+z")
  tab.click(role(:tab, "Checks"))
  expect tab.value("Width") == "13" and drawn(tab, ".selected") == "7150 0 1300 11700"

  before = tab.stored(:local, "layout")
  select(tab, "East wing")
  tab.click("Mirror")
  expect tab.stored(:local, "layout") != before
  tab.click("Name")
  tab.press("ctrl+z")
  expect tab.stored(:local, "layout") == before
  tab.click(role(:tab, "Site and rules"))
  expect tab.value("Frontage") == "10"
}

test "an entry that's taken back in its own field takes its figures with it" {
  tab = open_tab("/")
  select(tab, "Main Road")
  enter(tab, "Width", "15")
  tab.press("ctrl+z")
  expect tab.value("Width") == "12" and figures_shown(tab)[1] == "5,871 m²"
}
