import test_tabs { css, open_tab }
import ../driving { start_from }

with test_tabs

test "the sheet has the plan, the checks and the schedule of the layout that's open" {
  tab = open_tab("/")
  start_from(tab, "A layout with mistakes to find")
  tab.click("Sheet")
  expect tab.has_text(css("dialog"), "Margins are 3 m in front, 1.5 m behind and 1 m at each side.")
  expect tab.count(css("dialog .drawing .plot")) == 29 and tab.count(css("dialog .unmet")) == 5
  tab.set_printing(true)
  expect tab.texts(css("dialog td"))[..7]
    == ["1", "10 × 15", "150.00", "10.00", "South", "63.00", "Passes"]
  expect tab.count(css("dialog td", text: "It shares no edge with a connected road.")) == 7
  tab.set_printing(false)
  tab.click(css("dialog button", text: "Back Lane"))
  expect tab.count(css("dialog")) == 0 and tab.value("Name") == "Back Lane"
}

test "no key changes the layout from behind the help" {
  tab = open_tab("/")
  tab.click("How it works")
  expect tab.has_text(css("dialog"), "Touching at a corner never counts.")
  tab.press("alt+t")
  tab.press("escape")
  expect tab.count(css("dialog")) == 0 and tab.is_disabled("Undo")
}
