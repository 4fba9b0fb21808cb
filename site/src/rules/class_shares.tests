import ./helpers { colony, ews }
import ./percents { Percent }
import ./sketch { plot }
import ./survey { survey }

fn in_colony(share: Percent, share_by: Basis) -> Standing {
  standing_of(PlotClass { ..ews, share, share_by }, survey(colony()))
}

test "a share by number needs whole plots" {
  expect in_colony(71.4, :number) == Standing { has: 20, needs: 20 }
  expect in_colony(71.5, :number) == Standing { has: 20, needs: 21 }
}

test "a share by area is of the plots' area, and exactly enough is enough" {
  expect in_colony(37.5, :area) == Standing { has: 7_200_000, needs: 7_200_000 }
  expect in_colony(37.5, :area).is_enough()
  expect in_colony(37.6, :area) == Standing { has: 7_200_000, needs: 7_219_200 }
}

test "a plot that fails counts in the whole, but not for its class" {
  // The last plot in the row is too large.
  parcels = survey(colony([plot(:fixed(4), copies: 8, class: 1), plot(class: 1)]))
  expect standing_of(PlotClass { ..ews, share: 100 }, parcels) == Standing { has: 18, needs: 27 }
}

test "a layout with no plots needs none" { expect standing_of(ews, []).is_enough() }
