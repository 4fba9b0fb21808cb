import test_tabs { BrowserTab, css, open_tab, role }
import ../driving { drawn, enter, figures_shown, open_file, select, unmet }
import ../rules/helpers { small_site }
import ../rules/layout { Layout, as_json }
import ../rules/sketch { across, park, plot, road }

with test_tabs

fn open_settings() -> BrowserTab {
  tab = open_tab("/")
  tab.click(role(:tab, "Site and rules"))
  tab
}

test "each requirement is the one that its field names" {
  set_time_limit(120s)
  (field, entry, rule) = each(
    ("Frontage", "15.01", "Plots have 15.01 m on a connected road that's wide enough"),
    ("Plot area", "136", "Plots are at least 136 m²"),
    ("Building width", "5.01", "Margins leave 5.01 m each way to build"),
    ("Road width", "9.01", "Roads are at least 9.01 m wide"),
    ("Junction width", "9.01", "Roads connect to the entrance"),
    ("Open space", "11.4", "Open space is at least 11.4% of the site"),
    ("Park width", "30.01", "Parks have access and are 30.01 m wide"),
  )
  tab = open_settings()
  enter(tab, field, entry)
  expect tab.value(field) == entry and unmet(tab)[0] == rule
}

test "each margin takes land from its own side of a plot" {
  tab = open_settings()
  enter(tab, "Front margin", "4")
  enter(tab, "Rear margin", "2")
  enter(tab, "Side margin", "0.5")

  // Plot 1 is 9 × 15 in the north-west corner, and faces south.
  expect drawn(tab, "[data-name='Plot 1'] .building") == "50 200 800 900"
}

test "a site that's too small for its cuts is reported, and recovers as it grows" {
  tab = open_settings()
  enter(tab, "North to south", "40")
  enter(tab, "West to east", "10")
  expect drawn(tab, ".unassigned") == "0 0 1000 4000" and figures_shown(tab)[0] == "0 of 0"
  enter(tab, "West to east", "156")
  enter(tab, "North to south", "117")
  expect figures_shown(tab)[0] == "73 of 73"
}

test "the roads are traced from wherever the entrance is put" {
  tab = open_settings()
  tab.type("Entrance side", "West")
  expect tab.count(css("#plan .connected")) == 0 and figures_shown(tab)[..2] == ["0 of 73", "0 m²"]
  enter(tab, "From the north", "54")
  expect tab.count(css("#plan .connected")) == 7
  enter(tab, "Entrance width", "4.49")
  expect tab.count(css("#plan .connected")) == 0
}

test "a click at the end of a road moves the entrance there" {
  tab = open_settings()
  expect tab.count(css(".opening")) == 6
  tab.click(css(".opening[transform^='translate(15600 1950)'] polygon"))
  expect tab.value("Entrance side") == "east" and tab.value("From the north") == "15"
  expect tab.value("Entrance width") == "9" and figures_shown(tab)[0] == "73 of 73"
}

test "an entrance that its road has left can be moved to the nearest one" {
  tab = open_tab("/")
  select(tab, "West wing")
  enter(tab, "Shares", "2")
  expect unmet(tab)[..2] == [
    "The entrance opens onto a road",
    "No unbroken stretch of road meets it along 4.5 m or more.",
  ]
  tab.click("Move it to the nearest road")
  expect tab.attribute(css("#plan .gate"), "transform") == "translate(10200 11700) rotate(180)"
}

test "open space that falls just short never reads as enough" {
  tab = open_settings()

  // With a site of 156 × 117.5, the park's 30 × 69.5 is 11.375%.
  enter(tab, "North to south", "117.5")
  expect figures_shown(tab)[2] == "11.4%"
  enter(tab, "Open space", "11.4")
  expect figures_shown(tab)[2] == "11.3%"
  expect tab.texts(css("#plan .dimensions text")) == ["156 m", "117.5 m", "N"]
}

test "parks that fall just short don't read as enough in the area statement" {
  tab = open_settings()
  enter(tab, "North to south", "117.5")
  enter(tab, "Open space", "11.4")
  expect unmet(tab) == [
    "Open space is at least 11.4% of the site",
    "Usable parks have 2,085 m², and 2,089.62 m² is needed.",
  ]
  expect tab.texts(css(".areas :is(dt, dd)"))[6..9] == ["Parks", "2,085 m²", "11.3%"]
}

test "a park that's exactly enough doesn't read as too little" {
  tab = open_tab("/")

  // A tenth of the site is 1,001.1001 m².
  site = small_site(across([park(:fixed(10.01)), road(:fixed(20)), plot()]))
  open_file(tab, as_json(Layout { ..site, width: 100.01, length: 100.1 }))
  expect tab.texts(css(".checklist > li:not(.unmet) .remark"))
    == ["Usable parks have 1,001.1 m², and 1,001.1 m² is needed."]
}
