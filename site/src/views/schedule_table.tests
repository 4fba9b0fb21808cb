import test_tabs { BrowserTab, css, open_tab, role }
import ../driving { drawn, enter, figures_shown, schedule_totals, select, start_from }

with test_tabs

fn first_line(tab: BrowserTab) -> List<Text> { tab.texts(css(".schedule td"))[..5] }

test "the schedule follows a branch that's moved or turned" {
  tab = open_tab("/")
  tab.click(role(:tab, "Schedule"))
  expect first_line(tab) == ["1", "9 × 15", "135.00", "9.00", "73.50"]
  expect tab.texts(css(".schedule-totals strong"))
    == ["73 plots: 10,917 m², of which 5,871 m² is left for building."]

  // Plot 1 is now the east wing's first, and the main road has left the entrance.
  select(tab, "West wing")
  tab.click("Move down")
  tab.click("Move down")
  expect first_line(tab) == ["1", "12 × 15", "180.00", "0.00", "0.00"]
  select(tab, "East wing")
  tab.click("Move up")
  expect first_line(tab) == ["1", "12 × 15", "180.00", "12.00", "105.00"]

  // Turned, its row is six strips of 72 × 2.5, and the first meets the main road end on.
  select(tab, "North row")
  tab.click("Turn")
  expect first_line(tab) == ["1", "72 × 2.5", "180.00", "2.50", "0.00"]
}

test "the schedule sorts by number and not by spelling, and a line leads to its plot" {
  tab = open_tab("/")
  tab.click(role(:tab, "Schedule"))
  tab.click("Build")
  expect first_line(tab) == ["8", "9 × 15", "135.00", "9.00", "52.50"]
  tab.click("Plot 16")
  expect drawn(tab, ".picked") == "6300 2400 900 1500"
}

test "the schedule can list just the plots that fail, or say that there are none" {
  tab = open_tab("/")
  tab.click(role(:tab, "Schedule"))
  tab.click("Only plots that fail")
  expect tab.is_visible("Every plot passes.")
  start_from(tab, "A layout with mistakes to find")
  expect tab.texts(css(".schedule .row-link")) == ["17", "18", "19", "20", "21", "22", "23"]
  start_from(tab, "An uncut site")
  expect tab.is_visible("There are no plots yet.") and tab.is_disabled("Download CSV")
}

test "the download has every plot, whatever the table shows" {
  tab = open_tab("/")
  start_from(tab, "A layout with mistakes to find")
  tab.click(role(:tab, "Schedule"))
  tab.click("Only plots that fail")
  tab.click("Download CSV")
  file = tab.downloads()[0]
  written = file.text().replace("\"", "").lines()
  expect file.name == "First draft.csv" and written.size == 30
  expect written[16] == "16,10.50,24.00,252.00,9.00,West,120.00,Passes"
  expect written[17] == "17,10.50,24.00,252.00,0.00,,0.00,It shares no edge with a connected road."
}

test "only plots that pass count for building, and the schedule and the sheet say what's left out" {
  (field, entry, passing, counted, left_out) = each(
    ("Plot area", "140", "25", "2,469", "3,402"),
    ("Building width", "20", "0", "0", "5,871"),
    ("Plot area", "100", "73", "5,871", ""),
  )
  tab = open_tab("/")
  tab.click(role(:tab, "Site and rules"))
  enter(tab, field, entry)
  expect figures_shown(tab)[..2] == ["{passing} of 73", "{counted} m²"]

  var totals: List<Text> = ["73 plots: 10,917 m², of which {counted} m² is left for building."]
  if left_out != "" {
    totals.push("Another {left_out} m² on failing plots is left out.")
  }

  expect schedule_totals(tab) == totals
  expect first_line(tab) == ["1", "9 × 15", "135.00", "9.00", "73.50"]
  tab.click("Sheet")
  tab.set_printing(true)
  expect tab.texts(css("dialog .schedule-totals :is(strong, span)")) == totals
}
