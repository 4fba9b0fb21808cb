// The page on phones, and in windows of every other shape.
import random
import test_tabs { BrowserTab, css, open_tab, role }
import ./driving {
  add_class, click_piece, drawn, enter, figures_shown, select, start_from, window_of,
}

with test_tabs

test "on a phone the plan stays in sight while the outline is changed" {
  tab = open_tab("/")
  tab.resize(390, 800)
  select(tab, "West wing")
  tab.click("Turn")
  expect figures_shown(tab)[0] == "25 of 73"
  plan = tab.bounding_box(css("#plan"))
  expect plan.y >= 0.0 and plan.y + plan.height < 500.0
  expect not tab.overflows_horizontally(css("html"))
  expect not tab.overflows_horizontally(css(".top-bar"))
}

test "on a phone the zoom buttons cover none of a wide site, nor an arrow beside it" {
  tab = open_tab("/")
  tab.click(role(:tab, "Site and rules"))
  enter(tab, "West to east", "240")
  tab.resize(each(320, 390, 640), 800)
  plan = tab.bounding_box(css("#plan"))
  buttons = tab.bounding_boxes(css(".paper button"))
  expect buttons.size == 3 and not buttons.any(button => button.overlaps(plan))
  expect plan.width > 280.0 and not tab.overflows_horizontally(css(".stacked"))
}

fn scrolls_sideways(tab: BrowserTab) -> Bool {
  ["html", "main", ".top-bar", ".plan", ".details", ".report"].any(
    part => tab.overflows_horizontally(css(part))
  )
}

test "in a short or narrow window the plan can be read and used, and so can the outline" {
  set_time_limit(120s)
  (width, height) =
    each((844, 390), (800, 360), (911, 420), (960, 600), (1024, 640), (1100, 500), (360, 640))
  tab = window_of(width, height)
  expect tab.bounding_box(css("#plan .boundary")).width >= 200.0 and not scrolls_sideways(tab)
  click_piece(tab, "Plot 1")
  tab.hover(css(".details dl"))
  expect tab.texts(css(".details dd"))[..2] == ["9 × 15 m", "135 m²"]
  select(tab, "Main Road")
  tab.click("Width")
  enter(tab, "Width", "14")
  expect drawn(tab, ".selected") == "7100 0 1400 11700" and not scrolls_sideways(tab)
}

// The corners of each of the page's three arrangements, and some windows that are drawn at random.
fn many_windows() -> List<(Int, Int)> {
  var rng = random.new(1)
  [360, 640, 641, 1039, 1040].flat_map(width => [(width, 360), (width, 700)])
    + List.filled_by(10, _ => (360 + rng.below(1200), 360 + rng.below(500)))
}

test "in any window a square site is 200 px wide, and lies clear of what's round it" {
  set_time_limit(120s)
  tab = window_of(1280, 800)

  // These make the legend as long as it can be.
  for number in 1..=6 { add_class(tab, "Middle income type {number}") }
  enter(tab, "North to south", "156")
  for (width, height) in many_windows() {
    tab.resize(width, height)
    site = tab.bounding_box(css("#plan .boundary"))
    expect 200.0 <= site.width <= F64(width) and not scrolls_sideways(tab)
    boxes = [site] + tab.bounding_boxes(css(".figures, .plan .legend, .details, .reports"))
    expect boxes.all(box => boxes.count(other => other != box and other.overlaps(box)) == 0)
  }
}

// Hovering scrolls to a control, and fails if it's covered.
fn is_within_reach(tab: BrowserTab, control: Str) -> Bool {
  tab.hover(control)
  tab.bounding_box(control).overlaps(tab.bounding_box(css(".app")))
}

test "in the smallest windows, the first and last controls of each part can be reached" {
  set_time_limit(180s)
  tab = window_of(each(360, 641, 1040), 360)
  select(tab, "Main Road")
  for control in ["Title of the layout", "How it works", "Zoom in", "Delete", "Split lengthwise"] {
    expect is_within_reach(tab, control)
  }

  for (report, control) in [
    ("Schedule", "Download CSV"),
    ("Site and rules", "Add a class"),
    ("Trials", "Keep this layout as a trial"),
  ] {
    tab.click(role(:tab, report))
    expect is_within_reach(tab, control)
  }
}

test "where the page scrolls, the plan is in sight at first, and stays put as parts are selected" {
  set_time_limit(120s)
  (width, height) = each((844, 390), (360, 360), (1100, 500))
  tab = window_of(width, height)
  top = tab.bounding_box(css("main")).y
  expect tab.bounding_box(css(".plan")).y == top
  click_piece(tab, "Plot 54")
  expect tab.bounding_box(css(".plan")).y == top
  tab.press("alt+a")
  tab.click("Undo")
  start_from(tab, "A ring road round a park")
  expect tab.bounding_box(css(".plan")).y == top
}

test "a finger that misses the grips still scrolls a short window" {
  tab = window_of(844, 390, has_touch: true)
  tab.tap(css("#plan [data-name='Main Road']"))
  top = tab.bounding_box(css(".plan")).y
  tab.finger_down(css("#plan"), 3000.0, 10_000.0)
  tab.finger_move(css("#plan"), 3000.0, 1000.0)
  tab.finger_up()
  expect tab.bounding_box(css(".plan")).y < top and tab.is_disabled("Undo")
}
