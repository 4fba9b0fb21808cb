// The places where an entrance would open onto a road.
import ./geometry { Rect, Side }
import ./layout { Entrance, Layout }
import ./lengths { Distance, Length, Metres }
import ./parcel { Parcel }

pub fn openings(layout: Layout, parcels: [Parcel]) -> List<Entrance> {
  found = parcels
    .filter(parcel => parcel.piece.is_used_as(:road))
    .flat_map(road => Side.all.filter_map(side => opening(layout.site(), side, road)))
    .filter(entrance => entrance.width >= layout.requirements.junction)

  // The pieces of one road share an opening.
  Set.of(found).keys()
}

// It's as wide as the road, and in the middle of one that runs along the boundary.
fn opening(site: Rect, side: Side, road: Parcel) -> Entrance? {
  if road.piece.rect.edge(side) != site.edge(side) { return none }
  (span, width) = (road.road_facts.roadway.along(side), road.width())
  offset = span.from + (span.length() - width) / 2
  Entrance { side, offset: Distance(Metres.units(offset)), width: Length(Metres.units(width)) }
}

pub fn nearest_opening(layout: Layout, parcels: [Parcel]) -> Entrance? {
  openings(layout, parcels).min_by(it => layout.gate().distance_to(it.gate(layout.site())))
}
