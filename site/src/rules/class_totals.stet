// What the plots of each class add up to. Areas are in square centimetres.
import ./classes { ClassId }
import ./cutting { has_class_in }
import ./layout { Layout }
import ./parcel { Parcel }
import ./requirements { Requirements }
import ./statement { Statement, statement_of }
import ./survey { survey }

// As in the whole layout's statement, only a plot that passes has its land for building counted.
pub data ClassTotals {
  class: ClassId?,
  plot_count: Int,
  passing_plots: Int,
  area: Int,
  buildable: Int,
}

// Returns a line for each class, and then one for General.
pub fn totals_by_class(required: Requirements, parcels: [Parcel]) -> List<ClassTotals> {
  claim result.map(line => line.class) == required.classes_and_general()
  claim every line in result {
    line.plot_count == total_in(line.class, :plots, parcels)
      and line.passing_plots == total_in(line.class, :passing_plots, parcels)
      and line.area == total_in(line.class, :area, parcels)
      and line.buildable == total_in(line.class, :buildable, parcels)
  }

  required.classes_and_general().map(class => totals_of(class, parcels))
}

fn totals_of(class: ClassId?, parcels: [Parcel]) -> ClassTotals {
  var totals = ClassTotals { class, plot_count: 0, passing_plots: 0, area: 0, buildable: 0 }
  for parcel in parcels {
    if not parcel.piece.is_used_as(:plot) or parcel.piece.class != class { continue }
    totals.plot_count += 1
    totals.area += parcel.piece.rect.area()
    if parcel.passes() {
      totals.passing_plots += 1
      totals.buildable += parcel.building_area()
    }
  }

  totals
}

type Figure = plots | passing_plots | area | buildable

spec fn amount(figure: Figure, parcel: Parcel) -> Int {
  if parcel.piece.land != :used(:plot) { return 0 }
  match figure {
    :plots => 1
    :area => parcel.piece.rect.area()
    :passing_plots if parcel.faults.size == 0 => 1
    :buildable if parcel.faults.size == 0 and parcel.building is some(left) => left.area()
    else => 0
  }
}

spec fn total_in(class: ClassId?, figure: Figure, parcels: [Parcel]) -> Int {
  parcels.sum(parcel => if parcel.piece.class == class { amount(figure, parcel) } else { 0 })
}

// Every plot is on exactly one line, and the lines add up to the layout's own totals.
spec fn add_up_to(whole: Statement, lines: [ClassTotals], parcels: [Parcel]) -> Bool {
  (every parcel in parcels { lines.count(line => line.class == parcel.piece.class) == 1 })
    and lines.sum(line => line.plot_count) == whole.plot_count
    and lines.sum(line => line.passing_plots) == whole.passing_plots
    and lines.sum(line => line.area) == whole.plots
    and lines.sum(line => line.buildable) == whole.buildable
}

pub proof fn the_classes_add_up(layout: Layout) {
  claim if survey(layout) returns parcels
      and statement_of(layout, parcels) returns whole
      and totals_by_class(layout.requirements, parcels) returns lines {
    add_up_to(whole, lines, parcels)
  }

  if survey(layout) returns surveyed { lines_add_up(layout, surveyed) }
}

proof fn lines_add_up(layout: Layout, parcels: [Parcel]) {
  require every parcel in parcels { has_class_in(layout.requirements.class_ids(), parcel.piece) }
  claim if statement_of(layout, parcels) returns whole
      and totals_by_class(layout.requirements, parcels) returns lines {
    add_up_to(whole, lines, parcels)
  }

  if statement_of(layout, parcels) returns sums
      and totals_by_class(layout.requirements, parcels) returns made {
    spec all = made.map(line => line.class)
    prove every parcel in parcels { all.count_of(parcel.piece.class) == 1 }
    prove every parcel in parcels { made.count(line => line.class == parcel.piece.class) == 1 }
    prove every figure: Figure {
      all.sum(class => total_in(class, figure, parcels))
        == parcels.sum(parcel => amount(figure, parcel))
    } by {
      counted_once_a_line(all, figure, parcels)
    }

    prove made.sum(line => line.plot_count) == all.sum(class => total_in(class, :plots, parcels))
    prove made.sum(line => line.passing_plots)
      == all.sum(class => total_in(class, :passing_plots, parcels))
    prove made.sum(line => line.area) == all.sum(class => total_in(class, :area, parcels))
    prove made.sum(line => line.buildable) == all.sum(class => total_in(class, :buildable, parcels))
    prove sums.plot_count == parcels.sum(parcel => amount(:plots, parcel))
    prove sums.passing_plots == parcels.sum(parcel => amount(:passing_plots, parcel))
    prove sums.plots == parcels.sum(parcel => amount(:area, parcel))
    prove sums.buildable == parcels.sum(parcel => amount(:buildable, parcel))
  }
}

// The lines add up each plot once for every line that has its class.
proof fn counted_once_a_line(all: [ClassId?], figure: Figure, parcels: [Parcel]) {
  require every parcel in parcels { all.count_of(parcel.piece.class) <= 1 }
  claim all.sum(class => total_in(class, figure, parcels))
    == parcels.sum(parcel => if all.has(parcel.piece.class) { amount(figure, parcel) } else { 0 })

  if all.size > 0 { counted_once_a_line(all[..all.size - 1], figure, parcels) }
}
