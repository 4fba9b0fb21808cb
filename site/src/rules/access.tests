import ./geometry { rect_at }

const plot = rect_at(0, 0, 900, 1500)

fn road_to_the_south(from: Int, to: Int) -> Rect { rect_at(from, 1500, to - from, 900) }

fn on_south(from: Int, to: Int) -> Frontage { Frontage { side: :south, span: Span { from, to } } }

test "exactly the required frontage is enough, and a centimetre less isn't" {
  expect access_of(plot, [road_to_the_south(300, 5000)], 6) == :enough(on_south(300, 900))
  expect access_of(plot, [road_to_the_south(301, 5000)], 6) == :too_little(on_south(301, 900))
}

test "a road at the corner gives no access, however little is required" {
  expect access_of(plot, [road_to_the_south(900, 5000)], 0.01) == :landlocked
  expect access_of(plot, [], 0.01) == :landlocked
}

test "pieces of road that lie end to end make one frontage" {
  roads = [road_to_the_south(450, 5000), road_to_the_south(-5000, 450)]
  expect access_of(plot, roads, 6) == :enough(on_south(0, 900))
}

test "separate scraps of road aren't added together" {
  roads = [road_to_the_south(-500, 400), road_to_the_south(401, 5000), rect_at(900, 0, 900, 300)]
  expect access_of(plot, roads, 6) == :too_little(on_south(401, 900))
}

test "a corner plot faces the road on its shorter side, if that's enough" {
  roads = [rect_at(900, 0, 900, 5000), road_to_the_south(0, 900)]
  expect access_of(plot, roads, 6) == :enough(on_south(0, 900))
  expect access_of(plot, roads, 10) is :enough(front) and front.side == :east
}

test "sides of the same length are taken in the order north, east, south, west" {
  square = rect_at(0, 0, 900, 900)
  roads = [
    rect_at(-900, 0, 900, 900), rect_at(0, 900, 900, 900), rect_at(900, 0, 900, 900),
    rect_at(0, -900, 900, 900),
  ]
  fronts = [1, 2, 3, 4].map(count => access_of(square, roads[..count], 6).frontage()?.side)
  expect fronts == [some(Side.west), some(Side.south), some(Side.east), some(Side.north)]
}
