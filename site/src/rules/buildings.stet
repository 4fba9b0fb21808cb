// What the claims ask of a parcel's land for building. margins.stet works that land out.
import ./geometry { Rect, Side }
import ./margins { Margins, depth_from }
import ./parcel { Parcel }
import ./requirements { Requirements }

pub spec fn margins_of(parcel: Parcel, required: Requirements) -> Margins {
  required.rules_for(parcel.piece.class).margins
}

pub spec fn has_its_building(parcel: Parcel, margins: Margins, roads: [Rect]) -> Bool {
  if parcel.piece.land == :used(:plot) and parcel.access is :enough(front) {
    every x: Int, y: Int {
      (parcel.building is some(building) and building.has(x, y))
        == margins.allow(x, y, parcel.piece.rect, front.side, roads)
    }
  } else {
    parcel.building is none
  }
}

pub spec fn is_built_within_a_plot(parcel: Parcel) -> Bool {
  if parcel.building is some(building) {
    parcel.piece.land == :used(:plot) and building.area() <= parcel.piece.rect.area()
  }
}

pub spec fn keeps_back(parcel: Parcel, road: Rect, margins: Margins) -> Bool {
  plot = parcel.piece.rect
  every x: Int, y: Int, side: Side, at: Int {
    if parcel.building is some(building) and building.has(x, y) {
      plot.has(x, y)
        and (not plot.steps_into(road, side, at)
          or depth_from(side, plot, x, y) >= margins.front.units)
    }
  }
}
