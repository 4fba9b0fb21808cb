import test_tabs { css, open_tab }
import ../driving { click_piece, drawn, enter, figures_shown, rows, select }

with test_tabs

test "widening a road takes the land from the shares beside it" {
  tab = open_tab("/")
  select(tab, "Main Road")
  enter(tab, "Width", "18.5")
  expect drawn(tab, ".selected") == "6875 0 1850 11700"
  expect tab.texts(css(".inspector .size")) == ["18.5 × 117 m"]
  enter(tab, "Width", ".5")
  expect tab.value("Width") == "0.5"
}

test "a share keeps its width as it's fixed, and can be given more shares" {
  tab = open_tab("/")
  select(tab, "West wing")
  enter(tab, "Shares", "2")
  expect drawn(tab, ".selected") == "0 0 9600 11700"
  tab.click("Fixed width")
  expect tab.value("Width") == "96" and drawn(tab, ".selected") == "0 0 9600 11700"
  tab.click("Share of the rest")
  expect drawn(tab, ".selected") == "0 0 7200 11700"
}

test "an entry that's blank or out of range changes nothing" {
  tab = open_tab("/")
  select(tab, "Main Road")
  for text in ["", "0", "-3", "2000.01", "9.999"] { enter(tab, "Width", text) }
  for text in ["", "0", "201", "1.5"] { enter(tab, "Copies", text) }
  expect tab.has_text(css(".toasts"), "Copies: enter a whole number from 1 to 200.")
  expect tab.value("Width") == "12" and tab.value("Copies") == "1"
  expect tab.is_disabled("Undo") and drawn(tab, ".selected") == "7200 0 1200 11700"
}

test "too many copies are refused, with a reason" {
  tab = open_tab("/")
  select(tab, "Street")
  enter(tab, "Copies", "200")
  expect tab.is_visible("A layout can have at most 2,000 pieces.")
  expect tab.value("Copies") == "3" and figures_shown(tab)[0] == "73 of 73"
}

test "one plot of a row can be separated, made a park and named" {
  tab = open_tab("/")
  click_piece(tab, "Plot 51")
  tab.click("Separate copies")
  expect drawn(tab, ".selected") == "10800 0 1200 1500"
  tab.click(css(".inspector button", text: "Park"))
  enter(tab, "Name", " Tot lot ")
  expect drawn(tab, "[data-name='Tot lot'] .park") == "10800 0 1200 1500"

  // 2,070 + 180 of 18,252 m².
  expect figures_shown(tab)[0] == "72 of 72" and figures_shown(tab)[2] == "12.3%"
}

test "new parts go inside a branch, or after a piece" {
  tab = open_tab("/")
  select(tab, "West wing")
  tab.click("Add a road")
  tab.click("Add a row")
  select(tab, "Main Road")
  tab.click("Add a park")
  expect rows(tab).filter(row => row != "Plot")[1..7]
    == ["West wing", "Street", "Road", "Row", "Main Road", "Park"]
  expect figures_shown(tab)[0].ends_with("of 81")
}

test "fixing the width of a row whose plots differ by a centimetre keeps the row" {
  tab = open_tab("/")

  // Seven plots share 69 m, and this one has 9.86 m of it.
  click_piece(tab, "Plot 62")
  tab.click("Fixed width")
  expect tab.value("Width") == "9.85" and figures_shown(tab)[0] == "73 of 73"
}

test "the controls for a part fit in their pane" {
  tab = open_tab("/")
  click_piece(tab, "Plot 62")
  expect not tab.overflows_horizontally(css(".inspector"))
}
