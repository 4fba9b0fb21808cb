import ./rules/classes { PlotClass, PlotRules }
import ./rules/drawn { tiny_layout, with_classes }
import ./rules/geometry { shared_edge }
import ./rules/helpers { street_of }
import ./rules/sketch { road }
import ./rules/survey { survey }

test "what a reason says of the roads beside a piece is true of the plan" (seed: Int) {
  layout = each(tiny_layout(seed), with_classes(tiny_layout(seed), seed))
  parcels = survey(layout)
  connected = parcels.filter(parcel => parcel.is_connected())
  for parcel in parcels {
    rect = parcel.piece.rect
    reason = explain(parcel, parcels, layout)
    beside = connected.filter(road => shared_edge(road.piece.rect, rect) > 0)
    if reason.contains("It shares no edge with a connected road.") { expect beside.is_empty() }
    if reason.contains("at a corner") {
      expect beside.is_empty() and connected.any(road => meet_at_a_corner(road.piece.rect, rect))
    }

    least = layout.requirements.rules_for(parcel.piece.class).road_width.units
    wide = beside.count(road => not road.faults.has(:too_narrow) and road.width() >= least)
    if reason.contains("road that's wide enough") { expect wide == 0 }
    if reason.contains("Its road is too narrow") { expect wide < beside.size }
  }
}

test "a plot's reasons quote its own class's figures" {
  (rules, reason) = each(
    (PlotRules { frontage: 11 }, "It has 10 m of frontage, and needs 11 m."),
    (PlotRules { plot_area: 200 }, "It has 150 m², and needs 200 m²."),
    (PlotRules { greatest_area: 149 }, "It has 150 m², and may have at most 149 m²."),
    (
      PlotRules { building_width: 8.5 },
      "Its margins leave 8 × 10.5 m, and a building needs 8.5 m each way.",
    ),
    (
      PlotRules { road_width: 12 },
      "Its road is too narrow to give it access. HIG needs one that's 12 m wide and passes the width check.",
    ),
  )
  var layout = street_of(road())
  layout.requirements.classes = [PlotClass { id: 2, name: "HIG", rules }]
  layout.outline.change_classes(_ => 2)
  parcels = survey(layout)
  expect explain(parcels[0], parcels, layout) == reason
}
