import ./examples { Example }
import ./helpers { colony, one_street }
import ./layout { Entrance }
import ./sketch { plot, road }
import ./statement
import ./survey

fn outcomes(layout: Layout) -> List<Outcome> {
  parcels = survey.survey(layout)
  checklist(layout, parcels, statement.statement_of(layout, parcels))
}

fn unmet(layout: Layout) -> List<Check> {
  outcomes(layout).filter(outcome => not outcome.is_met).map(outcome => outcome.check)
}

test "a sound layout meets every check" { expect unmet(one_street()).is_empty() }

test "a narrow park and a narrow road are reported apart" {
  var layout = one_street()
  layout.requirements.park_width = 17
  expect unmet(layout) == [:parks_usable, :open_space]
  layout = one_street()
  layout.requirements.road_width = 12
  expect unmet(layout) == [:road_width, :plot_access, :parks_usable, :open_space]
}

test "an entrance that runs past the corner is reported, though it meets a road" {
  var layout = one_street()
  layout.entrance.width = 29
  expect unmet(layout).is_empty()
  layout.entrance.width = 29.01
  expect unmet(layout) == [:entrance]
}

test "an uncut site doesn't pass for having nothing in it" {
  expect unmet(Example.blank.layout()) == [:all_land_used, :entrance, :open_space]
}

test "lanes are checked only where there's one" {
  expect outcomes(colony()).has(Outcome { check: :lanes, is_met: true, failing: [] })
  without = each(one_street(), colony(lane: road(:fixed(5))), colony([plot(copies: 10)]))
  expect not outcomes(without).any(outcome => outcome.check == :lanes)
}

test "the roads that are reached only through a lane are listed, and nothing else fails" {
  layout = Layout { ..colony(), entrance: Entrance { side: :east, offset: 9, width: 6 } }
  expect outcomes(layout).filter(outcome => not outcome.is_met)
    == [Outcome { check: :lanes, is_met: false, failing: [0, 26] }]
}

test "each share above zero has a check, which fails alone" {
  var layout = colony()
  layout.requirements.classes[0].share = 71.5
  expect unmet(layout) == [:share(1)]
  layout.requirements.classes[0].share = 0
  expect not outcomes(layout).any(outcome => outcome.check is :share(_))
}
