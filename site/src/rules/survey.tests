import ./classes { PlotClass, PlotRules }
import ./editing
import ./geometry { rect_at }
import ./helpers { one_street, small_site }
import ./lengths { Length }
import ./margins { Margins }
import ./outline
import ./parcel { Fault }
import ./requirements { Requirements }
import ./sketch { across, lengthwise, park, plot, road }

fn faults_in(layout: Layout) -> List<List<Fault>> { survey(layout).map(parcel => parcel.faults) }

test "a sound layout passes, and is numbered by use" {
  parcels = survey(one_street())
  expect parcels.all(parcel => parcel.passes())
  expect parcels.map(parcel => parcel.number) == [1, 2, 3, 4, 1, 1, 5, 6]
  expect parcels[0].building == rect_at(100, 150, 800, 1050)
  expect parcels[7].building == rect_at(2900, 2700, 1000, 1550)
}

test "a road that misses the entrance gives no access, and no land to build on" {
  var layout = one_street()
  layout.entrance.side = :north
  parcels = survey(layout)
  expect parcels[0].faults == [:no_access] and parcels[4].faults == [:cut_off]
  expect parcels.all(parcel => parcel.building is none and not parcel.passes())
}

test "each requirement can be met exactly" {
  var layout = one_street()
  layout.requirements = Requirements {
    frontage: 10,
    plot_area: 150,
    building_width: 8,
    park_width: 16,
    road_width: 9,
    junction: 9,
  }

  expect survey(layout).all(parcel => parcel.passes())
}

test "each requirement fails the pieces that just miss it" {
  var layout = one_street()
  layout.requirements = Requirements { plot_area: 151, building_width: 8.01, park_width: 16.01 }

  faults = faults_in(layout)
  expect faults[0] == [:too_small, :no_room_to_build] and faults[7].is_empty()
  expect faults[4].is_empty() and faults[5] == [:too_narrow]

  layout.requirements = Requirements { road_width: 9.01 }
  expect faults_in(layout)[3..6] == [[Fault.narrow_road], [Fault.too_narrow], [Fault.narrow_road]]

  layout.requirements = Requirements { frontage: 10.01 }
  expect faults_in(layout)[0] == [:short_frontage]
}

test "the plot beyond the end of a street touches it only at a corner" {
  layout = small_site(across([
    lengthwise([plot(:fixed(30)), plot()], :fixed(15)),
    lengthwise([road(:fixed(30)), park()], :fixed(9)),
    plot(),
  ]))
  expect survey(layout)[1].access == :landlocked
}

test "land that isn't assigned is a fault" {
  layout = small_site(across([lengthwise([plot(:fixed(41))], :fixed(15)), road(:fixed(9))]))
  expect faults_in(layout) == [[Fault.does_not_fit], [], [Fault.left_over]]
}

test "a lane that ends on the seam between two pieces of a street is connected" {
  layout = small_site(across([
    lengthwise([plot(), road(:fixed(9)), plot()], :fixed(15)),
    lengthwise([road(), road()], :fixed(9)),
    plot(),
  ]))
  expect survey(layout)[1].is_connected()
}

test "a plot keeps the front margin from a road that's cut off" {
  layout = small_site(across([
    park(:fixed(15)),
    road(:fixed(9)),
    plot(:fixed(15)),
    road(),
  ]))
  parcels = survey(layout)
  expect parcels[3].faults.has(:cut_off)
  expect parcels[2].building == rect_at(100, 2700, 3800, 900)
}

test "a narrow road leads on to others and needs a margin, but is never a plot's front" {
  layout = small_site(across([
    lengthwise([plot(:fixed(31)), road()], :fixed(15)),
    road(:fixed(5)),
    plot(),
  ]))
  parcels = survey(layout)
  expect parcels.map(it => it.faults) == [[], [], [Fault.too_narrow], [Fault.narrow_road]]
  expect parcels[0].building == rect_at(150, 100, 2650, 1100)

  // A plot that's narrower than it's deep would face the narrow road, if that counted.
  deep = survey(small_site(across([
    lengthwise([park(), plot(:fixed(12)), road(:fixed(9))], :fixed(15)),
    road(:fixed(5)),
    park(),
  ])))
  expect deep[1].access is :enough(front) and front.side == :east
}

test "frontage that's partly on a narrow road counts only the rest" {
  wide_then_narrow = [road(:fixed(5)), across([road(:fixed(4.5)), park()])]
  var layout =
    small_site(across([plot(:fixed(15)), lengthwise(wide_then_narrow, :fixed(9)), park()]))
  layout.requirements.road_width = 5
  plot_one = survey(layout)[0]
  expect plot_one.faults == [:narrow_road] and plot_one.access.frontage()?.span.length() == 500
}

// A park with frontage, 20 m from west to east, and one behind it that starts this far east.
fn park_behind_counts(from: Length) -> Bool {
  layout = small_site(across([
    plot(:fixed(15)),
    road(:fixed(9)),
    lengthwise([park(:fixed(20)), plot()]),
    lengthwise([plot(:fixed(from)), park()]),
  ]))
  survey(layout)[5].passes()
}

test "a park behind another needs a park's width of its edge, and a corner never counts" {
  expect park_behind_counts(10)
  expect not park_behind_counts(10.01) and not park_behind_counts(20)
}

test "a chain of parks doesn't pass through a narrow one, or add up two short edges" {
  behind = each(
    across([park(:fixed(9.99)), park()]),
    across([
      lengthwise([park(), park()]),
      lengthwise([plot(:fixed(11)), park(:fixed(18)), plot()]),
    ]),
  )
  parks = survey(small_site(across([plot(:fixed(15)), road(:fixed(9)), behind])))
    .filter(parcel => parcel.piece.is_used_as(:park))
  expect parks[parks.size - 1].faults == [:no_access]
}

// The street, with its four northern plots of 10 × 15 in a class that has these rules.
fn street_with(rules: PlotRules) -> Layout {
  street = one_street()
  Layout {
    ..street,
    outline: editing.edited(street.outline, 2, :classify(4)).0,
    requirements: Requirements { classes: [PlotClass { id: 4, name: "MIG", rules }] },
  }
}

test "a plot can meet its class's figures exactly, whatever the general ones are" {
  var layout = street_with(PlotRules {
    frontage: 10,
    plot_area: 150,
    greatest_area: 150,
    building_width: 9,
    margins: Margins { front: 2, rear: 1, side: 0.5 },
  })

  layout.requirements.frontage = 12
  layout.requirements.plot_area = 240
  layout.requirements.building_width = 10
  parcels = survey(layout)
  expect parcels.all(parcel => parcel.passes())
  expect parcels[0].building == rect_at(50, 100, 900, 1200)
  expect parcels[7].building == rect_at(2900, 2700, 1000, 1550)
}

test "each of a class's figures fails its own plots that just miss it, and nothing else" {
  (rules, fault) = each(
    (PlotRules { frontage: 10.01 }, Fault.short_frontage),
    (PlotRules { plot_area: 151 }, Fault.too_small),
    (PlotRules { greatest_area: 149 }, Fault.too_large),
    (PlotRules { building_width: 8.01 }, Fault.no_room_to_build),
    (PlotRules { road_width: 9.01 }, Fault.narrow_road),
  )
  faults = faults_in(street_with(rules))
  expect faults[..4].all(it => it == [fault]) and faults[4..].all(it => it.is_empty())
}

test "a road is measured across its pieces for a class that needs more than the general width" {
  wide = across([road(:fixed(9)), road(:fixed(3))], :fixed(12))
  var layout = Layout {
    ..small_site(across([])),
    outline: outline.numbered(across([plot(:fixed(15), class: 1), wide, plot()])),
    requirements: Requirements {
      classes: [PlotClass { id: 1, name: "HIG", rules: PlotRules { road_width: 12 } }],
    },
  }

  expect survey(layout).all(parcel => parcel.passes())
  layout.requirements.classes[0].rules.road_width = 12.01
  expect faults_in(layout) == [[Fault.narrow_road], [], [], []]
}
