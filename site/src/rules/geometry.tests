const square = rect_at(0, 0, 10, 10)

test "a neighbour lies against just the stretch that both have" {
  neighbour = rect_at(10, 6, 5, 20)
  expect square.contact(:east, neighbour) == Span { from: 6, to: 10 }
  expect neighbour.contact(:west, square) == Span { from: 6, to: 10 }
  expect square.contact(:south, neighbour) is none
  expect shared_edge(square, neighbour) == 4
}

test "rectangles that meet at a corner share nothing" {
  expect shared_edge(square, rect_at(each(-10, 10), each(-10, 10), 10, 10)) == 0
}

test "a gap of one centimetre keeps two rectangles apart" {
  expect shared_edge(square, rect_at(0, 11, 10, 10)) == 0
  expect shared_edge(square, rect_at(0, 10, 10, 10)) == 10
}
