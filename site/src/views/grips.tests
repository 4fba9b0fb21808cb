import test_tabs { BrowserTab, css, open_blank_tab, open_tab }
import ../driving { drawn, select }

with test_tabs

// Takes hold of the main road's east edge, and moves it this many metres to the east.
fn pull_main_road(metres: F64) -> BrowserTab {
  tab = open_tab("/")
  select(tab, "Main Road")
  tab.point_at(css("#plan"), 8400.0, 5850.0)
  tab.pointer_down()
  for part in [0.5, 1.0] {
    tab.point_at(css("#plan"), 8400.0 + 100.0 * metres * part, 5850.0)
  }

  tab
}

test "a dragged edge follows the pointer, and the whole drag is one step to undo" {
  tab = pull_main_road(6.0)
  expect drawn(tab, ".selected") == "6600 0 2400 11700" and tab.is_disabled("Undo")
  tab.pointer_up()
  expect tab.value("Width") == "24"
  tab.click("Undo")
  expect drawn(tab, ".selected") == "7200 0 1200 11700" and tab.is_disabled("Undo")
}

test "Escape gives up a drag, and no other key acts during one" {
  tab = pull_main_road(6.0)
  tab.press("delete")
  tab.press("escape")
  tab.point_at(css("#plan"), 10.0, 10.0)
  tab.pointer_up()
  expect drawn(tab, ".selected") == "7200 0 1200 11700" and tab.is_disabled("Undo")
}

test "a click on a grip changes nothing" {
  tab = pull_main_road(0.0)
  tab.pointer_up()
  expect tab.is_disabled("Undo") and tab.value("Name") == "Main Road"
}

fn touch_screen(width: Int, height: Int) -> BrowserTab {
  tab = open_blank_tab()
  tab.add_touch_screen()
  tab.resize(width, height)
  tab.visit("/")
  tab
}

test "a finger drags a grip without zooming, as one step to undo" {
  (width, height) = each((390, 800), (768, 1024), (1400, 900))
  tab = touch_screen(width, height)
  tab.tap(css("#plan [data-name='Main Road']"))
  tab.finger_down(css("#plan"), 7200.0, 5850.0)
  tab.finger_move(css("#plan"), 6000.0, 5850.0)
  tab.finger_up()
  expect tab.value("Width") == "36"
  tab.tap("Undo")
  expect tab.value("Width") == "12" and tab.is_disabled("Undo")
}
