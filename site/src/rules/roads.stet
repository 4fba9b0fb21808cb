// Tracing the roads that can be reached from the entrance.
import ./chains
import ./cutting { Piece }
import ./geometry { Rect }
import ./junctions { Meetings, a_junction_needs_an_edge, are_joined, opens_onto }
import ./lengths { Length }

// The indexes of the pieces that someone drives along, starting at the gate.
pub type Route = List<Size>

// What it means to be connected: each piece on the way is a road, and has a junction with the
// one before it, or with the gate if it's the first.
pub spec fn is_route(route: [Size], pieces: [Piece], gate: Rect, junction: Length) -> Bool {
  roads = road_rects(pieces)
  route.size > 0
    and (every index in route { index < pieces.size and pieces[index].land == :used(:road) })
    and opens_onto(gate, pieces[route[0]].rect, roads, junction)
    and every step in 1..route.size {
      are_joined(pieces[route[step - 1]].rect, pieces[route[step]].rect, roads, junction)
    }
}

spec fn road_rects(pieces: [Piece]) -> [Rect] {
  pieces.filter(piece => piece.land == :used(:road)).map(piece => piece.rect)
}

// Returns a route to each piece that's a connected road, and none for every other piece.
pub fn trace(pieces: [Piece], gate: Rect, junction: Length) -> List<Route?> {
  claim result.size == pieces.size
  claim are_routes(result, pieces, gate, junction)

  // No connected road is missed.
  claim every route: Route {
    if is_route(route, pieces, gate, junction) { result[route[route.size - 1]] is not none }
  }

  Network(pieces, gate, junction).routes_avoiding(List.filled(pieces.size, false))
}

// The junctions of a layout. They're slow to find, and can then be traced more than once.
pub type Network {
  pub readonly pieces: List<Piece>,
  pub readonly gate: Rect,
  pub readonly junction: Length,
  entrance: Meetings,
  meetings: List<Meetings?>,
}
  claim @meetings.size == @pieces.size
  claim every index, piece in @pieces {
    (@meetings[index] is none) == (piece.land != :used(:road))
      and if @meetings[index] is some(road) {
        @entrance.has_junction_with(road)
          == opens_onto(@gate, piece.rect, road_rects(@pieces), @junction)
      }
  }
  claim every from in 0..@pieces.size {
    every into in 0..@pieces.size {
      if @meetings[from] is some(a) and @meetings[into] is some(b) {
        a.joins(b)
          == are_joined(@pieces[from].rect, @pieces[into].rect, road_rects(@pieces), @junction)
      }
    }
  }

pub fn Network.new(pieces: [Piece], gate: Rect, junction: Length) -> Network {
  claim result.pieces == pieces and result.gate == gate and result.junction == junction

  roads = pieces.filter(piece => piece.is_used_as(:road)).map(piece => piece.rect)
  prove roads == road_rects(pieces)
  entrance = Meetings(gate, roads, junction)
  meetings = pieces.map(piece => meetings_of(piece, roads, junction))
  prove every index, piece in pieces {
    (meetings[index] is none) == (piece.land != :used(:road))
      and if meetings[index] is some(road) {
        road.rect == piece.rect and roads.has(road.rect) and road.are_right(roads, junction)
      }
  }

  prove every from in 0..pieces.size {
    every into in 0..pieces.size {
      if meetings[from] is some(a) and meetings[into] is some(b) {
        a.joins(b) == are_joined(pieces[from].rect, pieces[into].rect, roads, junction)
      }
    }
  } by {
    a_junction_needs_an_edge(pieces[from].rect, pieces[into].rect, roads, junction)
  }

  Network { pieces, gate, junction, entrance, meetings }
}

// Returns a route to each road that can be reached without driving along a piece that's closed.
pub fn Network.routes_avoiding(self, is_closed: [Bool]) -> List<Route?> {
  proved require is_closed.size == @pieces.size
  claim result.size == @pieces.size
  claim are_routes(result, @pieces, @gate, @junction)
  claim every found in result {
    if found is some(route) { avoids(route, is_closed) }
  }

  claim every route: Route {
    if is_route(route, @pieces, @gate, @junction) and avoids(route, is_closed) {
      result[route[route.size - 1]] is not none
    }
  }

  chains.search(
    @pieces.size,
    index => @meetings[index] is some(road)
      and not is_closed[index]
      and @entrance.has_junction_with(road),
    (from, into) => @meetings[into] is some(b)
      and not is_closed[into]
      and @meetings[from] is some(a)
      and a.joins(b),
  )
}

pub spec fn avoids(route: [Size], is_closed: [Bool]) -> Bool {
  every index in route { index < is_closed.size and not is_closed[index] }
}

fn meetings_of(piece: Piece, roads: [Rect], junction: Length) -> Meetings? {
  if piece.is_used_as(:road) { Meetings(piece.rect, roads, junction) } else { none }
}

// Each route that has been found is a real one, and ends at its own piece.
pub spec fn are_routes(routes: [Route?], pieces: [Piece], gate: Rect, junction: Length) -> Bool {
  every index, found in routes {
    if found is some(route) {
      is_route(route, pieces, gate, junction) and route[route.size - 1] == index
    }
  }
}
