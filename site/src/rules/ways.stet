// All that's known of each road: how it's reached, how wide it is and how wide it has to be.
import ./classes { ClassId }
import ./cutting { Piece }
import ./geometry { Rect }
import ./lanes { can_avoid, would_pass }
import ./layout { Requirements }
import ./road_widths { covers_exactly, is_roadway, is_wide_enough, roadways_of }
import ./roads { Network, Route, is_route }

// These are as in a Parcel, and every piece has them.
pub data Way { route: Route?, is_reached_by_lane: Bool, roadway: Rect, width_needed: Int }

pub fn is_lane(piece: Piece, roadway: Rect, width_needed: Int, required: Requirements) -> Bool {
  piece.is_used_as(:road) and width_needed <= roadway.narrowest() < required.road_width.units
}

pub fn ways_of(pieces: [Piece], site: Rect, gate: Rect, required: Requirements) -> List<Way> {
  proved require covers_exactly(pieces, site)
  claim result.size == pieces.size
  claim every index, way in result {
    if way.route is some(route) {
      is_route(route, pieces, gate, required.junction) and route[route.size - 1] == index
    }
  }

  claim every route: Route {
    if is_route(route, pieces, gate, required.junction) {
      result[route[route.size - 1]].route is not none
    }
  }

  claim every index, piece in pieces {
    if piece.land == :used(:road) { is_measured(result[index], piece.rect, pieces, required) }
  }

  claim every index, way in result {
    way.is_reached_by_lane
      == (way.route is not none
        and not can_avoid(
          lanes_among(pieces, result, required),
          index,
          pieces,
          gate,
          required.junction,
        ))
  }

  network = Network(pieces, gate, required.junction)
  routes = network.routes_avoiding(List.filled(pieces.size, false))
  roadways = roadways_of(pieces, site, widest_asked_for(required))
  needs = pieces.map(it => if it.is_used_as(:road) {
    lanes.width_needed(it.rect, pieces, required)
  } else {
    0
  })

  are_lanes =
    List.filled_by(pieces.size, at => is_lane(pieces[at], roadways[at], needs[at], required))
  by_lane = lanes.reached_by_lane(network, routes, are_lanes)
  ways = List.filled_by(pieces.size, at => Way {
    route: routes[at],
    is_reached_by_lane: by_lane[at],
    roadway: roadways[at],
    width_needed: needs[at],
  })

  prove are_lanes == lanes_among(pieces, ways, required)
  ways
}

pub spec fn lanes_among(pieces: [Piece], ways: [Way], required: Requirements) -> [Bool] {
  range_list(0, min(pieces.size, ways.size))
    .map(at => is_lane(pieces[at], ways[at].roadway, ways[at].width_needed, required))
}

// A road is measured far enough to judge it, and is told the least width at which it would pass.
pub spec fn is_measured(way: Way, road: Rect, pieces: [Piece], required: Requirements) -> Bool {
  opaque
  is_roadway(way.roadway, road, pieces, required.road_width.units)
    and 0 < way.width_needed <= required.road_width.units
    and (every width: Int {
      would_pass(road, width, pieces, required) == (width >= way.width_needed)
    })
    and every class: ClassId? {
      is_roadway(way.roadway, road, pieces, required.rules_for(class).road_width.units)
    }
}

// A road is measured far enough to judge it for any plot. An entrance is offered on a roadway too,
// which has to be as wide as a junction for that.
fn widest_asked_for(required: Requirements) -> Int {
  claim result >= required.junction.units and result >= required.road_width.units
  claim every id: ClassId? { result >= required.rules_for(id).road_width.units }

  var widest = max(required.road_width.units, required.junction.units)
  for class in required.classes { widest = max(widest, class.rules.road_width.units) }

  widest
}
