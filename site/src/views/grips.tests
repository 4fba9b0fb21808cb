import test_tabs { BrowserTab, css, open_tab }
import ../driving { drawn, open_file, select, start_from, window_of }
import ../rules/helpers { small_site }
import ../rules/layout { as_json }
import ../rules/sketch { across, plot, road }

with test_tabs

// Takes hold of the main road's east edge, and moves it this many metres to the east.
fn pull_main_road(metres: F64) -> BrowserTab {
  tab = open_tab("/")
  select(tab, "Main Road")
  tab.point_at(css("#plan"), 8400.0, 5850.0)
  tab.pointer_down()
  for part in [0.5, 1.0] {
    tab.point_at(css("#plan"), 8400.0 + 100.0 * metres * part, 5850.0)
  }

  tab
}

test "a dragged edge follows the pointer, and the whole drag is one step to undo" {
  tab = pull_main_road(6.0)
  expect drawn(tab, ".selected") == "6600 0 2400 11700" and tab.is_disabled("Undo")
  tab.pointer_up()
  expect tab.value("Width") == "24"
  tab.click("Undo")
  expect drawn(tab, ".selected") == "7200 0 1200 11700" and tab.is_disabled("Undo")
}

test "Escape gives up a drag, and no other key acts during one" {
  tab = pull_main_road(6.0)
  tab.press("delete")
  tab.press("escape")
  tab.point_at(css("#plan"), 10.0, 10.0)
  tab.pointer_up()
  expect drawn(tab, ".selected") == "7200 0 1200 11700" and tab.is_disabled("Undo")
}

test "a click on a grip changes nothing" {
  tab = pull_main_road(0.0)
  tab.pointer_up()
  expect tab.is_disabled("Undo") and tab.value("Name") == "Main Road"
}

test "a finger drags a grip without zooming, as one step to undo" {
  set_time_limit(120s)
  (width, height) = each((390, 800), (768, 1024), (1400, 900))
  tab = window_of(width, height, has_touch: true)
  tab.tap(css("#plan [data-name='Main Road']"))
  tab.finger_down(css("#plan"), 7200.0, 5850.0)
  tab.finger_move(css("#plan"), 6000.0, 5850.0)
  tab.finger_up()
  expect tab.value("Width") == "36"
  tab.tap("Undo")
  expect tab.value("Width") == "12" and tab.is_disabled("Undo")
}

// Drags a grip 20 px outwards, and returns where its part then is and what its field says.
fn after_drag(tab: BrowserTab, side: Side, by_finger: Bool) -> (Text, Text) {
  (grip, frame) =
    (tab.bounding_box(css(".grip.{side.name} circle")), tab.bounding_box(css(".paper")))
  (x, y) = (grip.x + grip.width / 2.0 - frame.x, grip.y + grip.height / 2.0 - frame.y)
  (to_x, to_y) = match side {
    :north => (x, y - 20.0)
    :east => (x + 20.0, y)
    :south => (x, y + 20.0)
    :west => (x - 20.0, y)
  }

  if by_finger {
    tab.finger_down(css(".paper"), x.round(), y.round())
    tab.finger_move(css(".paper"), to_x.round(), to_y.round())
    tab.finger_up()
  } else {
    tab.point_at(css(".paper"), x.round(), y.round())
    tab.pointer_down()
    tab.point_at(css(".paper"), to_x.round(), to_y.round())
    tab.pointer_up()
  }

  (drawn(tab, ".selected"), tab.value("Width"))
}

test "a finger does what the mouse does, on each side, at any zoom, and with typing in a field" {
  set_time_limit(180s)
  (zooms, has_typing) = each((0, false), (1, false), (0, true))
  tab = window_of(1400, 900, has_touch: true)
  for _ in 0..zooms { tab.click("Zoom in") }
  for side in Side.all {
    // Both roads pass through the middle of the site, so their grips stay in sight.
    if side is :north | :south {
      open_file(tab, as_json(small_site(across([
        plot(),
        road(:fixed(9), name: "Main Road"),
        plot(),
      ]))))
    } else {
      start_from(tab, "A main road with cross streets")
    }

    select(tab, "Main Road")
    before = (drawn(tab, ".selected"), tab.value("Width"))
    results = [false, true].map(by_finger => {
      if has_typing { tab.type("Name", "Gandhi Marg") }
      result = after_drag(tab, side, by_finger)
      expect result != before and (tab.value("Name") == "Gandhi Marg") == has_typing
      tab.click("Undo")
      if has_typing { tab.click("Undo") }
      expect (drawn(tab, ".selected"), tab.value("Width")) == before
      result
    })

    expect results[1] == results[0]
  }
}
