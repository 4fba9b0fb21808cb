// Tracing the roads that can be reached from the entrance.
import ./cutting { Piece }
import ./geometry { Rect, shared_edge }
import ./junctions { are_joined, opens_onto }
import ./lengths { Length }

// The indexes of the pieces that someone drives along, starting at the gate.
pub type Route = List<Size>

// What it means to be connected: each piece on the way is a road, and has a junction with the
// one before it, or with the gate if it's the first.
pub spec fn is_route(route: [Size], pieces: [Piece], gate: Rect, junction: Length) -> Bool {
  roads = pieces.filter(piece => piece.land == :used(:road)).map(piece => piece.rect)
  route.size > 0
    and (every index in route { index < pieces.size and pieces[index].land == :used(:road) })
    and opens_onto(gate, pieces[route[0]].rect, roads, junction)
    and every step in 1..route.size {
      are_joined(pieces[route[step - 1]].rect, pieces[route[step]].rect, roads, junction)
    }
}

fn leads_into(from: Rect, piece: Piece, junction: Length) -> Bool {
  piece.is_used_as(:road) and shared_edge(from, piece.rect) >= junction.units
}

// Returns a route to each piece that's a connected road, and none for every other piece.
pub fn trace(pieces: [Piece], gate: Rect, junction: Length) -> List<Route?> {
  claim result.size == pieces.size
  claim are_routes(result, pieces, gate, junction)

  // No connected road is missed.
  claim every route: Route {
    if is_route(route, pieces, gate, junction) { result[route[route.size - 1]] is not none }
  } by {
    misses_none(route, result, pieces, gate, junction)
  }

  var routes = List<Route?>.filled(pieces.size, none), queue = List<Size>()
  branch_out(edit routes, edit queue, [], pieces, gate, junction)

  var done: Size = 0
  while done < queue.size {
    // The search is breadth first, and each road before `done` has been followed to its neighbours.
    invariant every at in 0..done {
      is_explored(pieces[queue[at]].rect, routes, pieces, junction)
    }

    route = copy routes[queue[done]] else panic("a road is given its route as it's queued")
    branch_out(edit routes, edit queue, route, pieces, gate, junction)
    done += 1
  }

  routes
}

// Extends `route` into each new road that its end leads to. An empty route ends at the gate.
fn branch_out(
  edit routes: List<Route?>,
  edit queue: List<Size>,
  route: [Size],
  pieces: [Piece],
  gate: Rect,
  junction: Length,
) {
  proved require route.is_empty() or is_route(route, pieces, gate, junction)
  proved require routes.size == pieces.size
  proved require are_routes(routes, pieces, gate, junction) and are_queued(routes, queue)
  claim routes.size == pieces.size
  claim are_routes(routes, pieces, gate, junction) and are_queued(routes, queue)
  claim queue.size >= old queue.size and every at, index in old queue { queue[at] == index }
  claim every index, known in old routes { known is none or routes[index] is not none }
  claim is_explored(end_of(route, pieces, gate), routes, pieces, junction)

  end = end_of(route, pieces, gate)
  for index, piece in pieces {
    if routes[index] is none and leads_into(end, piece, junction) {
      routes[index] = route + [index]
      queue.push(index)
    }
  }
}

fn end_of(route: [Size], pieces: [Piece], gate: Rect) -> Rect {
  if route.last() is some(index) { pieces[index].rect } else { gate }
}

// Each route that has been found is a real one, and ends at its own piece.
pub spec fn are_routes(routes: [Route?], pieces: [Piece], gate: Rect, junction: Length) -> Bool {
  every index, found in routes {
    if found is some(route) {
      is_route(route, pieces, gate, junction) and route[route.size - 1] == index
    }
  }
}

// The queue has just the pieces that have a route.
spec fn are_queued(routes: [Route?], queue: [Size]) -> Bool {
  (every index in queue { index < routes.size and routes[index] is not none })
    and every index, found in routes { found is none or queue.has(index) }
}

// Every road that `from` leads into has a route.
spec fn is_explored(from: Rect, routes: [Route?], pieces: [Piece], junction: Length) -> Bool {
  every index, piece in pieces {
    if leads_into(from, piece, junction) { routes[index] is not none }
  }
}

// Once the gate and every road that was found are explored, any route stays among those roads.
proof fn misses_none(
  route: [Size],
  routes: [Route?],
  pieces: [Piece],
  gate: Rect,
  junction: Length,
) {
  require routes.size == pieces.size and is_explored(gate, routes, pieces, junction)
  require every index, piece in pieces {
    routes[index] is none or is_explored(piece.rect, routes, pieces, junction)
  }

  claim if is_route(route, pieces, gate, junction) { routes[route[route.size - 1]] is not none }

  if is_route(route, pieces, gate, junction) {
    prove every step in 0..route.size { routes[route[step]] is not none }
  }
}
