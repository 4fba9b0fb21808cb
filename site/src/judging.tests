// What the page says of roads and parks that are in pieces, or are too narrow.
import test_tabs { BrowserTab, css, open_tab }
import ./driving { figures_shown, open_file }
import ./rules/helpers { street_of }
import ./rules/layout { Layout, Requirements, as_json }
import ./rules/lengths { Length }
import ./rules/sketch { across, lengthwise, road }

with test_tabs

fn opened(layout: Layout) -> BrowserTab {
  tab = open_tab("/")
  open_file(tab, as_json(layout))
  tab
}

fn unmet(tab: BrowserTab) -> List<Text> { tab.texts(css(".unmet :is(.rule, .remark)")) }

fn road_labels(tab: BrowserTab) -> List<Text> { tab.texts(css("#plan .on-road")) }

test "a street passes whole, with a short last piece, or in two halves" {
  tab = opened(
    street_of(
      each(road(), lengthwise([road(:fixed(55)), road(:fixed(5))]), across([road(), road()]))
    )
  )
  expect unmet(tab) == []
  expect figures_shown(tab)[..2] == ["12 of 12", "1,008 m²"]
  expect road_labels(tab)[0] == "Road 1 · 9 m" and road_labels(tab).all(it => it.ends_with(" 9 m"))
}

test "a narrow street in pieces is told the width that it has on the ground" {
  street = street_of(lengthwise([road(:fixed(55)), road(:fixed(5))]))
  expect unmet(opened(Layout { ..street, length: 38 })) == [
    "Roads are at least 9 m wide",
    "Road 1: It's 8 m wide, and needs 9 m.",
    "Road 2: It's 8 m wide with the road that adjoins it, and needs 9 m.",
  ]
}

fn with_junction(layout: Layout, junction: Length) -> Layout {
  Layout { ..layout, requirements: Requirements { ..layout.requirements, junction } }
}

test "an entrance joins both halves of a street, if it's wide enough itself" {
  halves = street_of(across([road(), road()]))
  tab = opened(with_junction(halves, 6))
  expect unmet(tab) == [] and figures_shown(tab)[0] == "12 of 12"
  open_file(tab, as_json(with_junction(halves, 9.01)))
  expect unmet(tab)[..2] == [
    "The entrance opens onto a road",
    "No unbroken stretch of road meets it along 9.01 m or more.",
  ]
}

test "halves that meet halves have no junction, and aren't told that they meet at a corner" {
  halves = across([road(), road()])
  tab = opened(with_junction(street_of(lengthwise([halves, halves])), 6))
  expect unmet(tab)[..3] == [
    "Roads connect to the entrance",
    "Road 3: It has no junction of 6 m or more with a connected road.",
    "Road 4: It has no junction of 6 m or more with a connected road.",
  ]
}
