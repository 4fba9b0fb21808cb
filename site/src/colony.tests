// What the page says of a colony that has EWS plots on a lane, beside General ones on a street.
import test_tabs { css }
import ./driving { figures_shown, opened, reason_for, unmet }
import ./rules/classes { Basis }
import ./rules/helpers { colony }
import ./rules/layout { Entrance, Layout, Percent }
import ./rules/sketch { across, park, plot, road }

with test_tabs

test "the colony meets every check, and no heading quotes a figure that's untrue of EWS" {
  tab = opened(colony(lane: each(road(:fixed(6)), across([road(), road()], :fixed(6)))))
  expect tab.texts(css(".verdict")) == ["This layout meets every requirement."]
  expect figures_shown(tab)[..2] == ["28 of 28", "1,130 m²"]
  expect tab.texts(css(".checklist p"))[4..] == [
    "Roads have the general width, or are lanes that suit their plots",
    "Roads of the general width can be reached without a lane",
    "Plots have their class's frontage on a connected road that's wide enough",
    "Plots have an area that their class allows",
    "Margins leave each plot its class's width to build",
    "Parks have access and are 10 m wide",
    "Open space is at least 0.0% of the site",
    "Usable parks have 0 m², and 0 m² is needed.",
    "EWS has at least 20.0% of the plots, by number",
    "It has 20 plots that pass, and needs 6.",
  ]
}

test "a share's check says what the class has and needs" {
  (share, share_by, failure) = each(
    (Percent(71.4), Basis.number, ""),
    (
      Percent(71.5),
      Basis.number,
      "EWS has at least 71.5% of the plots, by number: It has 20 plots that pass, and needs 21.",
    ),
    (Percent(37.5), Basis.area, ""),
    (
      Percent(37.6),
      Basis.area,
      "EWS has at least 37.6% of the plots, by area: It has 720 m² in plots that pass, and needs 721.92 m².",
    ),
  )
  var layout = colony()
  layout.requirements.classes[0].share = share
  layout.requirements.classes[0].share_by = share_by
  tab = opened(layout)
  expect unmet(tab).join(": ") == failure and figures_shown(tab)[0] == "28 of 28"
}

test "an entrance at the lane's end fails only the check on lanes" {
  tab = opened(Layout { ..colony(), entrance: Entrance { side: :east, offset: 9, width: 6 } })
  expect figures_shown(tab)[0] == "28 of 28"
  expect unmet(tab) == [
    "Roads of the general width can be reached without a lane",
    "Main: It can be reached from the entrance only through a lane.",
    "Street: It can be reached from the entrance only through a lane.",
  ]
}

test "a park doesn't spoil a lane, and gets no frontage from it" {
  var layout = colony([plot(copies: 5, class: 1), park(:fixed(20))])
  layout.requirements.park_width = 9
  tab = opened(layout)
  expect figures_shown(tab)[..3] == ["23 of 23", "1,000 m²", "0.0%"]
  expect unmet(tab)
    == ["Parks have access and are 9 m wide", "Park 1: Its road is too narrow to give it access."]
  expect reason_for(tab, "Lane") == "Passes its checks."
}
