// The page in windows of every shape, down to 360 px each way.
import test_tabs { BrowserTab, css, open_blank_tab }
import ./driving { click_piece, drawn, enter, select }

with test_tabs

fn window_of(width: Int, height: Int) -> BrowserTab {
  tab = open_blank_tab()
  tab.resize(width, height)
  tab.visit("/")
  tab
}

fn scrolls_sideways(tab: BrowserTab) -> Bool {
  ["html", "main", ".top-bar", ".plan", ".report"].any(
    part => tab.overflows_horizontally(css(part))
  )
}

test "in a short or narrow window the plan can be read and used, and so can the outline" {
  set_time_limit(120s)
  (width, height) =
    each((844, 390), (800, 360), (911, 420), (960, 600), (1024, 640), (1100, 500), (360, 640))
  tab = window_of(width, height)
  expect tab.bounding_box(css("#plan .boundary")).width >= 200.0 and not scrolls_sideways(tab)
  click_piece(tab, "Plot 1")
  tab.hover(css(".details dl"))
  expect tab.texts(css(".details dd"))[..2] == ["9 × 15 m", "135 m²"]
  select(tab, "Main Road")
  tab.click("Width")
  enter(tab, "Width", "14")
  expect drawn(tab, ".selected") == "7100 0 1400 11700" and not scrolls_sideways(tab)
}
