// What the page says of roads and parks that are in pieces, or are too narrow.
import test_tabs { BrowserTab, css, open_tab }
import ./driving { figures_shown, open_file }
import ./rules/helpers { street_of }
import ./rules/layout { Layout, as_json }
import ./rules/sketch { across, lengthwise, road }

with test_tabs

fn opened(layout: Layout) -> BrowserTab {
  tab = open_tab("/")
  open_file(tab, as_json(layout))
  tab
}

fn unmet(tab: BrowserTab) -> List<Text> { tab.texts(css(".unmet :is(.rule, .remark)")) }

fn road_labels(tab: BrowserTab) -> List<Text> { tab.texts(css("#plan .on-road")) }

test "a street passes whole, with a short last piece, or in two halves" {
  tab = opened(
    street_of(
      each(road(), lengthwise([road(:fixed(55)), road(:fixed(5))]), across([road(), road()]))
    )
  )
  expect unmet(tab) == []
  expect figures_shown(tab)[..2] == ["12 of 12", "1,008 m²"]
  expect road_labels(tab)[0] == "Road 1 · 9 m" and road_labels(tab).all(it => it.ends_with(" 9 m"))
}

test "a narrow street in pieces is told the width that it has on the ground" {
  street = street_of(lengthwise([road(:fixed(55)), road(:fixed(5))]))
  expect unmet(opened(Layout { ..street, length: 38 })) == [
    "Roads are at least 9 m wide",
    "Road 1: It's 8 m wide, and needs 9 m.",
    "Road 2: It's 8 m wide with the road that adjoins it, and needs 9 m.",
  ]
}
