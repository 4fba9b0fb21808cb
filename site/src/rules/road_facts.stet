// All that's known of each road: how it's reached, how wide it is and how wide it has to be.
import ./classes { ClassId }
import ./cutting { Piece }
import ./geometry { Rect }
import ./lanes { can_avoid, would_pass }
import ./requirements { Requirements }
import ./road_widths { covers_exactly, is_roadway, roadways_of }
import ./roads { Network, Route, is_route }

// Every piece has these, so that they can be listed beside the pieces.
pub data RoadFacts {
  // Only a connected road has one.
  route: Route?,
  // Whether it's a connected road, and every route to it runs along a lane.
  is_reached_by_lane: Bool,
  // The rectangle of road that a road's width is measured on. Any other piece has its own.
  roadway: Rect,
  // The least width at which a road would pass the width check. It's 0 for any other piece.
  width_needed: Int,
}

pub fn RoadFacts.is_connected(self) -> Bool { @route is not none }

// A road's width is that of the road on the ground, which may be more than its piece's.
pub fn RoadFacts.width(self) -> Int { @roadway.narrowest() }

pub fn is_lane(piece: Piece, roadway: Rect, width_needed: Int, required: Requirements) -> Bool {
  piece.is_used_as(:road) and width_needed <= roadway.narrowest() < required.road_width.units
}

pub fn road_facts_of(
  pieces: [Piece],
  site: Rect,
  gate: Rect,
  required: Requirements,
) -> List<RoadFacts> {
  proved require covers_exactly(pieces, site)
  claim result.size == pieces.size
  claim every index, facts in result {
    if facts.route is some(route) {
      is_route(route, pieces, gate, required.junction) and route[route.size - 1] == index
    }
  }

  claim every route: Route {
    if is_route(route, pieces, gate, required.junction) {
      result[route[route.size - 1]].route is not none
    }
  }

  claim every index, piece in pieces {
    if piece.land == :used(:road) { is_measured(result[index], piece.rect, pieces, required) }
  }

  claim every index, facts in result {
    facts.is_reached_by_lane
      == (facts.route is not none
        and not can_avoid(
          lanes_among(pieces, result, required),
          index,
          pieces,
          gate,
          required.junction,
        ))
  }

  network = Network(pieces, gate, required.junction)
  routes = network.routes_avoiding(List.filled(pieces.size, false))
  roadways = roadways_of(pieces, site, widest_asked_for(required))
  needs = pieces.map(it => if it.is_used_as(:road) {
    lanes.width_needed(it.rect, pieces, required)
  } else {
    0
  })

  are_lanes =
    List.filled_by(pieces.size, at => is_lane(pieces[at], roadways[at], needs[at], required))
  by_lane = lanes.reached_by_lane(network, routes, are_lanes)
  all_facts = List.filled_by(pieces.size, at => RoadFacts {
    route: routes[at],
    is_reached_by_lane: by_lane[at],
    roadway: roadways[at],
    width_needed: needs[at],
  })

  prove are_lanes == lanes_among(pieces, all_facts, required)
  all_facts
}

pub spec fn lanes_among(pieces: [Piece], all_facts: [RoadFacts], required: Requirements) -> [Bool] {
  range_list(0, min(pieces.size, all_facts.size))
    .map(at => is_lane(pieces[at], all_facts[at].roadway, all_facts[at].width_needed, required))
}

// A road is measured far enough to judge it, and is told the least width at which it would pass.
pub spec fn is_measured(
  facts: RoadFacts,
  road: Rect,
  pieces: [Piece],
  required: Requirements,
) -> Bool {
  opaque
  is_roadway(facts.roadway, road, pieces, required.road_width.units)
    and 0 < facts.width_needed <= required.road_width.units
    and (every width: Int {
      would_pass(road, width, pieces, required) == (width >= facts.width_needed)
    })
    and every class: ClassId? {
      is_roadway(facts.roadway, road, pieces, required.rules_for(class).road_width.units)
    }
}

// A road is measured far enough to judge it for any plot. An entrance is offered on a roadway too,
// which has to be as wide as a junction for that.
fn widest_asked_for(required: Requirements) -> Int {
  claim result >= required.junction.units and result >= required.road_width.units
  claim every id: ClassId? { result >= required.rules_for(id).road_width.units }

  var widest = max(required.road_width.units, required.junction.units)
  for class in required.classes { widest = max(widest, class.rules.road_width.units) }

  widest
}
