import ./geometry { rect_at }

const gate = rect_at(0, -100, 900, 100)
const spine = rect_at(0, 0, 900, 5000)

fn as_road(rect: Rect) -> Piece { Piece { part: 0, rect, land: :used(:road) } }

fn connected(roads: [Rect]) -> List<Bool> {
  trace(roads.map(as_road), gate, 6).map(route => route is not none)
}

test "a route follows the roads from the gate, whatever order they're listed in" {
  street = rect_at(900, 2000, 3000, 900)
  lane = rect_at(3900, 2000, 900, 3000)
  routes = trace([lane, spine, street].map(as_road), gate, 6)
  expect routes[0] == some([1, 2, 0]) and routes[1] == some([1]) and routes[2] == some([1, 2])
}

test "a road that touches at a corner isn't connected" {
  expect connected([spine, rect_at(900, 5000, 3000, 900)]) == [true, false]
}

test "a junction has to be as wide as required" {
  expect connected([spine, rect_at(900, 4400, 3000, 900)]) == [true, true]
  expect connected([spine, rect_at(900, 4401, 3000, 900)]) == [true, false]
}

test "roads that miss the gate are all cut off, even if they join each other" {
  expect connected([rect_at(400, 0, 900, 5000), rect_at(1300, 0, 900, 900)]) == [false, false]
}

test "nobody drives through a park" {
  park = Piece { part: 0, rect: rect_at(900, 0, 900, 900), land: :used(:park) }
  routes = trace([as_road(spine), park, as_road(rect_at(1800, 0, 900, 900))], gate, 6)
  expect routes.map(route => route is not none) == [true, false, false]
}

test "a junction may run along several pieces, and joins each of them both ways" {
  halves = [rect_at(900, 2000, 3000, 450), rect_at(900, 2450, 3000, 450)]
  expect connected([spine] + halves) == [true, true, true]

  // The lane's own end is the junction, though it's the halves that are reached first.
  sides = [rect_at(0, 0, 450, 5000), rect_at(450, 0, 450, 5000)]
  expect connected(sides + [rect_at(0, 5000, 900, 3000)]) == [true, true, true]
}

test "a junction is unbroken, and doesn't go round a corner" {
  scraps = [rect_at(900, 2000, 3000, 450), rect_at(900, 2451, 3000, 450)]
  expect connected([spine] + scraps) == [true, false, false]
  round_the_corner = [rect_at(900, 4550, 3000, 450), rect_at(450, 5000, 450, 3000)]
  expect connected([spine] + round_the_corner) == [true, false, false]
}
