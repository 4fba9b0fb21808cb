// The page as a whole, from its first screen to its largest layouts.
import test_tabs { css, open_tab, role }
import ./driving { click_piece, drawn, enter, figures_shown, select, start_from }

with test_tabs

test "the first screen draws the township and adds it up" {
  tab = open_tab("/")
  expect tab.count(css("#plan .plot")) == 73 and tab.count(css("#plan .connected")) == 7

  // Of 18,252 m², the park has 30 × 69 and the roads have 12 × 117 + 5 × 9 × 72 + 9 × 69.
  expect figures_shown(tab) == ["73 of 73", "5,871 m²", "11.3%", "28.8%"]
}

test "the figures show what the latest change gained or lost" {
  tab = open_tab("/")
  select(tab, "Main Road")

  // Each wing loses 1 m, which comes out of eight rows whose buildings are 10.5 m deep.
  enter(tab, "Width", "14")
  expect tab.texts(css(".change span")) == ["(−84)"]
  tab.click("Undo")
  expect tab.count(css(".change span")) == 0

  select(tab, "West wing")
  tab.click("Turn")
  expect tab.texts(css(".change span"))[0] == "(−48)"
}

// This is the example in README.md.
test "a layout is built from an uncut site until it meets every requirement" {
  tab = open_tab("/")
  start_from(tab, "An uncut site")
  expect tab.count(css(".first-steps")) == 1
  expect tab.texts(css(".inspector .size")) == ["90 × 60 m"]
  tab.click("Add a row")
  expect figures_shown(tab)[0] == "0 of 10"
  tab.click("Add a road")
  expect figures_shown(tab)[0] == "0 of 10" and drawn(tab, ".road") == "0 5100 9000 900"
  tab.click("Add a park")

  // On 90 × 60 m, ten plots of 9 × 25.5 face the park across a 9 m road. Each has 7 × 21 to build.
  expect figures_shown(tab) == ["10 of 10", "1,470 m²", "42.5%", "15.0%"]
  expect tab.is_visible("This layout meets every requirement.")
  click_piece(tab, "Plot 1")
  expect tab.count(css("#plan .route")) == 1
  expect tab.texts(css(".details dd"))
    == ["9 × 25.5 m", "229.5 m²", "9 m, facing south", "7 × 21 m, 147 m²"]
}

test "a new row and a new road are made to suit the requirements" {
  tab = open_tab("/")
  tab.click(role(:tab, "Site and rules"))
  enter(tab, "Frontage", "12")
  enter(tab, "Road width", "12")
  start_from(tab, "An uncut site")
  for part in ["row", "road", "park"] { tab.click("Add a {part}") }

  expect drawn(tab, ".road") == "0 2400 9000 1200"
  expect figures_shown(tab) == ["7 of 7", "1,482 m²", "40.0%", "20.0%"]
  tab.click(role(:tab, "Checks"))
  expect tab.is_visible("This layout meets every requirement.")
}

test "the smallest, thinnest and largest sites can be drawn" {
  set_time_limit(120s)
  (width, length) = each(("0.01", "0.01"), ("2000", "0.01"), ("2000", "2000"))
  tab = open_tab("/")
  start_from(tab, "An uncut site")
  tab.click("Add a park")
  tab.click(role(:tab, "Site and rules"))
  enter(tab, "West to east", width)
  enter(tab, "North to south", length)
  select(tab, "Park")
  expect tab.count(css("#plan .park")) == 1
  expect tab.texts(css(".details dd"))[0] == "{width} × {length} m".replace("2000", "2,000")
}

test "a layout of nearly the most pieces is surveyed and drawn" {
  set_time_limit(120s)
  tab = open_tab("/")
  tab.click(role(:tab, "Site and rules"))
  enter(tab, "West to east", "912")
  enter(tab, "North to south", "741")
  click_piece(tab, "Plot 1")
  enter(tab, "Copies", "50")
  select(tab, "Street")
  enter(tab, "Copies", "32")

  // Thirty-two streets of 50 + 8 plots, and the east wing's 25.
  expect figures_shown(tab)[0].ends_with("of 1881") and tab.count(css("#plan .plot")) == 1881
}

test "nothing that's pressed or typed at random breaks the page" {
  set_time_limit(180s)
  tab = open_tab("/")
  tab.run_random_steps(150)
}
