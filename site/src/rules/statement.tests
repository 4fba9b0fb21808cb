import ./areas { square_metre }
import ./helpers { one_street }

fn add_up(layout: Layout) -> Statement { statement_of(layout, survey.survey(layout)) }

test "the statement adds up each use" {
  expect add_up(one_street()) == Statement {
    site: 1760 * square_metre,
    plots: 1080 * square_metre,
    roads: 360 * square_metre,
    parks: 320 * square_metre,
    unassigned: 0,
    open_space: 320 * square_metre,
    open_space_needed: 176 * square_metre,
    buildable: (4 * 84 + 2 * 155) * square_metre,
    left_out: 0,
    plot_count: 6,
    passing_plots: 6,
  }
}

test "a park of 18.18% meets a requirement of 18.1% but not of 18.2%" {
  var layout = one_street()
  layout.requirements.open_space = 18.1
  expect add_up(layout).has_enough_open_space()
  layout.requirements.open_space = 18.2
  expect not add_up(layout).has_enough_open_space()
}

test "a park that's too narrow or out of reach isn't open space" {
  var narrow = one_street(), unreachable = one_street()
  narrow.requirements.park_width = 17
  unreachable.entrance.side = :south
  totals = add_up(each(narrow, unreachable))
  expect totals.parks == 320 * square_metre and totals.open_space == 0
}

test "the land for building on plots that fail is left out" {
  var layout = one_street()
  layout.requirements.plot_area = 151
  totals = add_up(layout)
  expect totals.buildable == 2 * 155 * square_metre and totals.left_out == 4 * 84 * square_metre
}
