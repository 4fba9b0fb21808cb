import test_tabs { css, open_tab }
import ./driving { click_piece, drawn, figures_shown, rows, select, start_from }

with test_tabs

test "turning a branch redraws it, and Undo and Redo go back and forth" {
  tab = open_tab("/")
  before = figures_shown(tab)
  expect tab.is_disabled("Undo")
  select(tab, "West wing")
  tab.click("Turn")

  // The streets now run north to south, and meet no other road. Only the eight plots beside the
  // main road keep their access, and at 7.5 m between two roads they have no room to build.
  expect figures_shown(tab)[0] == "25 of 73"
  expect tab.count(css("#plan .connected")) == 4
  tab.click("Undo")
  expect figures_shown(tab) == before and tab.is_disabled("Undo")
  tab.click("Redo")
  expect figures_shown(tab)[0] == "25 of 73" and tab.is_disabled("Redo")
}

test "moving a branch moves its plots and numbers them again" {
  tab = open_tab("/")
  select(tab, "East wing")
  expect tab.is_disabled("Move down")
  tab.click("Move up")
  tab.click("Move up")
  expect tab.is_disabled("Move up") and drawn(tab, ".selected") == "0 0 7200 11700"
  expect drawn(tab, "[data-name='Plot 1'] .plot") == "0 0 1200 1500"
  tab.click("Move down")
  expect drawn(tab, ".selected") == "7200 0 7200 11700"
}

test "a row can be dragged into another branch" {
  tab = open_tab("/")
  tab.drag(css(".part-name", text: "South row"), css(".part-name", text: "West wing"))
  expect rows(tab)[..5] == ["Whole site", "West wing", "Street", "South row", "Main Road"]
  expect drawn(tab, ".selected") == "0 10200 7200 1500"
}

test "keys act on the piece that was clicked in the plan" {
  tab = open_tab("/")
  click_piece(tab, "Gulmohar Park")
  tab.press("alt+a")
  expect tab.count(css("#plan .park")) == 2
  tab.press("delete")
  expect tab.count(css("#plan .park")) == 0
  tab.press("ctrl+z")
  expect tab.count(css("#plan .park")) == 2
}

test "keys act on the row that was clicked in the outline" {
  tab = open_tab("/")
  select(tab, "West wing")
  tab.press("alt+t")
  expect figures_shown(tab)[0] == "25 of 73"
  tab.press("alt+down")
  expect drawn(tab, ".selected") == "1200 0 7200 11700"
}

test "the whole site can't be deleted" {
  tab = open_tab("/")
  expect tab.is_disabled("Delete") and tab.is_disabled("Duplicate")
  tab.press("delete")
  expect figures_shown(tab)[0] == "73 of 73" and tab.is_disabled("Undo")
}

test "a branch is mirrored, or cut the other way without turning what it holds" {
  tab = open_tab("/")
  select(tab, "Park square")
  tab.click("Mirror")
  expect drawn(tab, "[data-name='Park Lane'] .road") == "9900 2400 900 6900"
  tab.click("Cut across")
  expect drawn(tab, "[data-name='Park Lane'] .road") == "8400 3900 7200 900"

  // The seven lane plots still lie one below another, now in 15 m.
  expect drawn(tab, "[data-name='Plot 55'] .plot") == "8400 2400 7200 214"
}

test "a piece is split the way that the button says" {
  tab = open_tab("/")
  click_piece(tab, "Gulmohar Park")
  tab.click("Split across")
  expect drawn(tab, "[data-name='Park 1'] .park") == "10200 2400 3000 3450"
  click_piece(tab, "Park 1")
  tab.click("Split lengthwise")
  expect drawn(tab, "[data-name='Park 1'] .park") == "10200 2400 1500 3450"
}

test "a part that's moved out past the whole site goes to its end" {
  tab = open_tab("/")
  select(tab, "Main Road")
  tab.press("alt+shift+left")
  expect drawn(tab, ".selected") == "14400 0 1200 11700"
}

test "Undo goes back 200 changes" {
  set_time_limit(180s)
  tab = open_tab("/")
  start_from(tab, "An uncut site")
  select(tab, "Whole site")
  for _ in 0..200 { tab.press("alt+t") }
  for _ in 1..200 { tab.press("ctrl+z") }
  expect not tab.is_disabled("Undo")
  tab.press("ctrl+z")
  expect tab.is_disabled("Undo") and tab.value("Title of the layout") == "New layout"
}

test "Delete that's held down deletes only the part that was selected" {
  tab = open_tab("/")
  click_piece(tab, "Plot 1")
  tab.key_down("delete")
  for _ in 0..3 { tab.key_repeat("delete") }
  tab.key_up("delete")
  expect figures_shown(tab)[0] == "49 of 49"
}

test "no key that's held down goes on to remove any more of the outline" {
  set_time_limit(120s)
  command = each(Command.all)
  chord = command.keys.replace("mod", "ctrl").split('+').list()
  tab = open_tab("/")
  click_piece(tab, "Plot 1")
  for key in chord { tab.key_down(key) }
  after_one_press = rows(tab).size
  for _ in 0..3 { tab.key_repeat(chord[chord.size - 1]) }
  expect rows(tab).size >= after_one_press
}
