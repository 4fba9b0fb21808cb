import ./geometry { rect_at }

const required = Margins { front: 3, rear: 2, side: 1 }
const plot = rect_at(0, 0, 1000, 1500)

test "the margins turn with the front" {
  expect required.leave(plot, :north, []) == rect_at(100, 300, 800, 1000)
  expect required.leave(plot, :south, []) == rect_at(100, 200, 800, 1000)
  expect required.leave(plot, :west, []) == rect_at(300, 100, 500, 1300)
  expect required.leave(plot, :east, []) == rect_at(200, 100, 500, 1300)
}

test "a corner plot keeps the front margin from both roads" {
  roads = [rect_at(0, -900, 5000, 900), rect_at(1000, 0, 900, 5000)]
  expect required.leave(plot, :north, roads) == rect_at(100, 300, 600, 1000)
}

test "a road behind a plot never shrinks its rear margin" {
  deep_rear = Margins { front: 1, rear: 4, side: 0 }
  expect deep_rear.leave(plot, :north, [rect_at(0, 1500, 1000, 900)]) == rect_at(0, 100, 1000, 1000)
}

test "margins that meet leave nothing" {
  expect required.leave(rect_at(0, 0, 1000, 500), :north, []) is none
  expect required.leave(rect_at(0, 0, 150, 400), :north, []) is none
}
