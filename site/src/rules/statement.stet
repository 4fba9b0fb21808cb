// The area statement: what a whole layout adds up to. Areas are in square centimetres.
import ./layout { Layout, Percent }
import ./outline { Use }
import ./survey { Parcel }

pub data Statement {
  site: Int,
  plots: Int,
  roads: Int,
  parks: Int,
  unassigned: Int,
  // Only a park that passes its own checks counts as open space.
  open_space: Int,
  open_space_needed: Int,
  buildable: Int,
  plot_count: Int,
  passing_plots: Int,
}

pub fn Statement.has_enough_open_space(self) -> Bool { @open_space >= @open_space_needed }

pub fn statement_of(layout: Layout, parcels: [Parcel]) -> Statement {
  // All of the land is under one heading or another.
  claim result.plots + result.roads + result.parks + result.unassigned
    == parcels.sum(parcel => parcel.piece.rect.area())

  // Rounding never decides whether there's enough open space.
  claim result.has_enough_open_space()
    == (result.open_space * 1000 >= result.site * layout.requirements.open_space.units)

  site = layout.site().area()
  Statement {
    site,
    plots: area_used_as(:plot, parcels),
    roads: area_used_as(:road, parcels),
    parks: area_used_as(:park, parcels),
    unassigned: parcels.sum(it => if it.piece.land is :used(_) { 0 } else { it.piece.rect.area() }),
    open_space: area_used_as(:park, parcels.filter(parcel => parcel.passes())),
    open_space_needed: percent_of(site, layout.requirements.open_space),
    buildable: parcels.sum(parcel => parcel.building_area()),
    plot_count: parcels.count(parcel => parcel.piece.is_used_as(:plot)),
    passing_plots: parcels.count(parcel => parcel.piece.is_used_as(:plot) and parcel.passes()),
  }
}

fn area_used_as(use: Use, parcels: [Parcel]) -> Int {
  parcels.sum(it => if it.piece.is_used_as(use) { it.piece.rect.area() } else { 0 })
}

// A Percent's units are tenths.
fn percent_of(area: Int, percent: Percent) -> Int { (area * percent.units).ceil_div(1000) }
