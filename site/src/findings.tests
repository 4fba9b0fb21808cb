import ./rules/drawn { tiny_layout }
import ./rules/geometry { shared_edge }
import ./rules/survey { survey }

test "what a reason says of the roads beside a piece is true of the plan" (seed: Int) {
  layout = tiny_layout(seed)
  parcels = survey(layout)
  connected = parcels.filter(parcel => parcel.route is not none)
  for parcel in parcels {
    rect = parcel.piece.rect
    reason = explain(parcel, parcels, layout.requirements)
    beside = connected.filter(road => shared_edge(road.piece.rect, rect) > 0)
    if reason.contains("It shares no edge with a connected road.") { expect beside.is_empty() }
    if reason.contains("at a corner") {
      expect beside.is_empty() and connected.any(road => meet_at_a_corner(road.piece.rect, rect))
    }

    if reason.contains("road that's wide enough") { expect not beside.any(road => road.passes()) }
    if reason.contains("Its road is too narrow") { expect beside.any(road => not road.passes()) }
  }
}
