// Lanes: roads that are too narrow for the general width, but will do for the plots along them.
import ./cutting { Piece }
import ./geometry { Rect, shared_edge }
import ./lengths { Length }
import ./requirements { Requirements }
import ./roads { Network, Route, are_routes, avoids, is_route }

// Whether a piece of road would pass the width check, if it were this wide on the ground.
pub spec fn would_pass(road: Rect, width: Int, pieces: [Piece], required: Requirements) -> Bool {
  width >= required.road_width.units
    or ((any class in required.classes { width >= class.rules.road_width.units })
      and every plot in pieces {
        if plot.land == :used(:plot) and shared_edge(road, plot.rect) > 0 {
          width >= required.rules_for(plot.class).road_width.units
        }
      })
}

// Returns the least width at which a piece of road passes.
pub fn width_needed(road: Rect, pieces: [Piece], required: Requirements) -> Int {
  claim every width: Int {
    would_pass(road, width, pieces, required) == (width >= result)
  }

  claim 0 < result <= required.road_width.units

  general = required.road_width.units
  var needed = required.classes.map(class => class.rules.road_width.units).min() else general
  for plot in pieces {
    if needed >= general { break }
    if shared_edge(road, plot.rect) > 0 and plot.is_used_as(:plot) {
      needed = max(needed, required.rules_for(plot.class).road_width.units)
    }
  }

  min(needed, general)
}

// Whether there's a way from the gate to the piece at `index` that's along none of the lanes.
pub spec fn can_avoid(
  is_lane: [Bool],
  index: Int,
  pieces: [Piece],
  gate: Rect,
  junction: Length,
) -> Bool {
  any route: Route {
    is_route(route, pieces, gate, junction)
      and route[route.size - 1] == index
      and avoids(route, is_lane)
  }
}

// Says of each piece whether it has a route, but none that avoids the lanes.
pub fn reached_by_lane(network: Network, routes: [Route?], is_lane: [Bool]) -> List<Bool> {
  proved require routes.size == network.pieces.size and is_lane.size == network.pieces.size
  proved require are_routes(routes, network.pieces, network.gate, network.junction)
  claim result.size == routes.size
  claim every index, route in routes {
    result[index]
      == (route is not none
        and not can_avoid(is_lane, index, network.pieces, network.gate, network.junction))
  }

  if not is_lane.has(true) { return List.filled(routes.size, false) }
  others = network.routes_avoiding(is_lane)
  List.filled_by(routes.size, at => routes[at] is not none and others[at] is none)
}
