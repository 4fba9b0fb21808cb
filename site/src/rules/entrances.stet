// The places where an entrance would open onto a road.
import ./geometry { Rect, Side }
import ./layout { Entrance, Layout }
import ./lengths { Distance, Length, Metres }
import ./survey { Parcel }

pub fn openings(layout: Layout, parcels: [Parcel]) -> List<Entrance> {
  roads = parcels.map(parcel => parcel.piece).filter(piece => piece.is_used_as(:road))
  roads
    .flat_map(road => Side.all.filter_map(side => opening(layout.site(), side, road.rect)))
    .filter(entrance => entrance.width >= layout.requirements.junction)
}

// It's as wide as the road, and in the middle of one that runs along the boundary.
fn opening(site: Rect, side: Side, road: Rect) -> Entrance? {
  if road.edge(side) != site.edge(side) { return none }
  (span, width) = (road.along(side), road.narrowest())
  offset = span.from + (span.length() - width) / 2
  Entrance { side, offset: Distance(Metres.units(offset)), width: Length(Metres.units(width)) }
}

pub fn nearest_opening(layout: Layout, parcels: [Parcel]) -> Entrance? {
  openings(layout, parcels).min_by(it => layout.gate().distance_to(it.gate(layout.site())))
}
