import ./geometry { rect_at }

fn pairs(points: [Point]) -> List<(Int, Int)> { points.map(point => (point.x, point.y)) }

test "a centre line runs the long way" {
  expect pairs(centre_line(rect_at(0, 0, 100, 10))) == [(5, 5), (95, 5)]
  expect pairs(centre_line(rect_at(0, 0, 10, 100))) == [(5, 5), (5, 95)]
}

test "a drive keeps to the middle of the road, and stops at the plot's edge" {
  way = [rect_at(-1, 0, 1, 10), rect_at(0, 0, 100, 10), rect_at(40, 10, 20, 30)]
  expect pairs(drive(way)) == [(0, 5), (0, 5), (5, 5), (50, 5), (50, 10)]
}

test "the network goes through wide junctions only" {
  roads = [rect_at(0, 0, 100, 10), rect_at(40, 10, 10, 30), rect_at(98, 10, 10, 30)]
  links = network(rect_at(-1, 0, 1, 10), roads, 0.05)[3..].map(line => pairs(line))
  expect links.size == 2 and links[1] == [(45, 5), (45, 10), (45, 15)]
}
