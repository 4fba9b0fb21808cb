// The area statement: what a whole layout adds up to. Areas are in square centimetres.
import ./buildings { is_built_within_a_plot }
import ./layout { Layout }
import ./outline { Use }
import ./parcel { Parcel }
import ./percents { percent_of }
import ./survey { survey }

pub data Statement {
  site: Int,
  plots: Int,
  roads: Int,
  parks: Int,
  unassigned: Int,
  // Only a park that passes its own checks counts as open space.
  open_space: Int,
  open_space_needed: Int,
  // Only a plot that passes has its land for building counted. `left_out` is that of the others.
  buildable: Int,
  left_out: Int,
  plot_count: Int,
  passing_plots: Int,
}

pub fn Statement.has_enough_open_space(self) -> Bool { @open_space >= @open_space_needed }

pub fn statement_of(layout: Layout, parcels: [Parcel]) -> Statement {
  // All of the land is under one heading or another.
  claim result.plots + result.roads + result.parks + result.unassigned
    == parcels.sum(parcel => parcel.piece.rect.area())

  claim result.site == layout.width.units * layout.length.units
  claim result.plots == parcels.sum(parcel => area_if(:plot, parcel))
  claim result.roads == parcels.sum(parcel => area_if(:road, parcel))
  claim result.parks == parcels.sum(parcel => area_if(:park, parcel))
  claim result.open_space == parcels.sum(parcel => open_space_in(parcel))
  claim result.buildable == parcels.sum(parcel => passing_building_in(parcel))
  claim result.buildable + result.left_out == parcels.sum(parcel => building_in(parcel))
  claim result.plot_count == parcels.count(it => it.piece.land == :used(:plot))
  claim result.passing_plots
    == parcels.count(it => it.piece.land == :used(:plot) and it.faults.size == 0)

  // A layout in which no plot passes has no land for building.
  claim if result.passing_plots == 0 { result.buildable == 0 }

  // Rounding never decides whether there's enough open space.
  spec thousandths = layout.requirements.open_space.units
  claim result.has_enough_open_space() == (result.open_space * 1000 >= result.site * thousandths)
  claim 0 <= result.open_space_needed * 1000 - result.site * thousandths < 1000

  site = layout.site().area()
  Statement {
    site,
    plots: area_used_as(:plot, parcels),
    roads: area_used_as(:road, parcels),
    parks: area_used_as(:park, parcels),
    unassigned: parcels.sum(it => if it.piece.land is :used(_) { 0 } else { it.piece.rect.area() }),
    open_space: usable_parks(parcels),
    open_space_needed: percent_of(site, layout.requirements.open_space),
    buildable: parcels.sum(it => if is_passing_plot(it) { it.building_area() } else { 0 }),
    left_out: parcels.sum(it => if is_passing_plot(it) { 0 } else { it.building_area() }),
    plot_count: parcels.count(parcel => parcel.piece.is_used_as(:plot)),
    passing_plots: parcels.count(is_passing_plot),
  }
}

fn is_passing_plot(parcel: Parcel) -> Bool { parcel.piece.is_used_as(:plot) and parcel.passes() }

fn area_used_as(use: Use, parcels: [Parcel]) -> Int {
  parcels.sum(it => if it.piece.is_used_as(use) { it.piece.rect.area() } else { 0 })
}

fn usable_parks(parcels: [Parcel]) -> Int {
  claim result == parcels.sum(parcel => open_space_in(parcel))

  area_used_as(:park, parcels.filter(parcel => parcel.passes()))
}

spec fn area_if(use: Use, parcel: Parcel) -> Int {
  if parcel.piece.land == :used(use) { parcel.piece.rect.area() } else { 0 }
}

spec fn open_space_in(parcel: Parcel) -> Int {
  if parcel.faults.size == 0 { area_if(:park, parcel) } else { 0 }
}

spec fn building_in(parcel: Parcel) -> Int {
  if parcel.building is some(left) { left.area() } else { 0 }
}

spec fn passing_building_in(parcel: Parcel) -> Int {
  if parcel.piece.land == :used(:plot) and parcel.faults.size == 0 {
    building_in(parcel)
  } else {
    0
  }
}

// The figures of a surveyed layout never promise land that the site doesn't have.
pub proof fn no_land_is_counted_twice(layout: Layout) {
  claim if survey(layout) returns parcels and statement_of(layout, parcels) returns totals {
    totals.plots + totals.roads + totals.parks + totals.unassigned == totals.site
      and totals.buildable <= totals.plots
      and totals.buildable + totals.left_out <= totals.plots
      and totals.open_space <= totals.parks
  }

  if survey(layout) returns surveyed { parts_are_within_wholes(surveyed) }
}

proof fn parts_are_within_wholes(parcels: [Parcel]) {
  require every parcel in parcels { is_built_within_a_plot(parcel) }
  claim parcels.sum(parcel => building_in(parcel)) <= parcels.sum(parcel => area_if(:plot, parcel))
  claim parcels.sum(parcel => passing_building_in(parcel))
    <= parcels.sum(parcel => building_in(parcel))
  claim parcels.sum(parcel => open_space_in(parcel))
    <= parcels.sum(parcel => area_if(:park, parcel))
}
