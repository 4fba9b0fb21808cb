// The checks and their faults, in words.
import ./figures { dimensions, metres, square_metres }
import ./rules/checks { Check }
import ./rules/class_shares { standing_of }
import ./rules/classes { ClassId, PlotClass }
import ./rules/geometry { meet_at_a_corner }
import ./rules/layout { Layout }
import ./rules/parcel { Fault, Parcel }
import ./rules/requirements { Requirements }
import ./rules/statement { Statement }

// What a check asks for. Where there are classes, no one figure is true of every plot or road.
pub fn rule(check: Check, required: Requirements) -> Text {
  (has_classes, general) = (required.has_classes(), required.general())
  match check {
    :cuts_fit => "Every cut fits"
    :all_land_used => "No land is left over"
    :entrance => "The entrance opens onto a road"
    :roads_connect => "Roads connect to the entrance"
    :road_width if has_classes => "Roads have the general width, or are lanes that suit their plots"
    :lanes => "Roads of the general width can be reached without a lane"
    :plot_access if has_classes =>
      "Plots have their class's frontage on a connected road that's wide enough"
    :plot_area if has_classes => "Plots have an area that their class allows"
    :room_to_build if has_classes => "Margins leave each plot its class's width to build"
    :road_width => "Roads are at least {metres(general.road_width.units)} m wide"
    :plot_access =>
      "Plots have {metres(general.frontage.units)} m on a connected road that's wide enough"
    :plot_area => "Plots are at least {general.plot_area.with_commas()} m²"
    :room_to_build => "Margins leave {metres(general.building_width.units)} m each way to build"
    :parks_usable => "Parks have access and are {metres(required.park_width.units)} m wide"
    :open_space => "Open space is at least {required.open_space}% of the site"
    :share(id) => {
      class = class_checked(id, required)
      "{class.name} has at least {class.share}% of the plots, by {class.share_by.name}"
    }
  }
}

fn class_checked(id: ClassId, required: Requirements) -> read PlotClass {
  required.class(id) else panic("only a class that's there has its share checked")
}

// A sentence about a check that's on the whole layout, and not on its pieces.
pub fn remark(
  check: Check,
  is_met: Bool,
  layout: Layout,
  parcels: [Parcel],
  totals: Statement,
) -> Text? {
  match check {
    :open_space => {
      (usable, needed) = figures.area_and_need(totals.open_space, totals.open_space_needed)
      "Usable parks have {usable} m², and {needed} m² is needed."
    }
    :share(id) => standing_in_words(class_checked(id, layout.requirements), parcels)
    :entrance if not layout.is_entrance_on_site() => "It runs past the corner of the site."
    :entrance if not is_met => {
      "No unbroken stretch of road meets it along {metres(layout.requirements.junction.units)} m or more."
    }
    else => none
  }
}

fn standing_in_words(class: PlotClass, parcels: [Parcel]) -> Text {
  standing = standing_of(class, parcels)
  match class.share_by {
    :number => {
      "It has {standing.has.with_noun("plot that passes", "plots that pass")}, and needs {standing.needs.with_commas()}."
    }
    :area => {
      (has, needs) = figures.area_and_need(standing.has, standing.needs)
      "It has {has} m² in plots that pass, and needs {needs} m²."
    }
  }
}

// Says all that's wrong with a piece.
pub fn explain(parcel: Parcel, parcels: [Parcel], layout: Layout) -> Text {
  // The schedule takes no words to mean that a plot passes.
  claim result.is_empty() == parcel.faults.is_empty()

  parcel.faults.map(fault => explain_fault(fault, parcel, parcels, layout)).join(" ")
}

pub fn explain_fault(fault: Fault, parcel: Parcel, parcels: [Parcel], layout: Layout) -> Text {
  claim result.size > 0

  required = layout.requirements
  (rect, rules) = (parcel.piece.rect, required.rules_for(parcel.piece.class))
  match fault {
    :does_not_fit => {
      short_by = if parcel.piece.land is :uncut(centimetres) { centimetres } else { 0 }
      "Its parts need {metres(short_by)} m more than it has."
    }
    :left_over => "{dimensions(rect)} m is left over. Add a part, or give one a share of the rest."
    :cut_off | :no_access if touches_only_a_corner(parcel, parcels) => {
      "It meets a connected road at a corner, which doesn't count."
    }
    :cut_off =>
      "It has no junction of {metres(required.junction.units)} m or more with a connected road."
    :no_access if adjoins_a_connected_road(parcel) => {
      "It shares no edge with a connected road that's wide enough."
    }
    :no_access => "It shares no edge with a connected road."
    :narrow_road if required.class(parcel.piece.class) is some(class) => {
      "Its road is too narrow to give it access. {class.name} needs one that's {metres(rules.road_width.units)} m wide and passes the width check."
    }
    :narrow_road => "Its road is too narrow to give it access."
    :too_narrow => {
      least = if parcel.piece.is_used_as(:road) {
        parcel.road_facts.width_needed
      } else {
        required.park_width.units
      }

      with_others = if parcel.road_facts.roadway == rect {
        ""
      } else {
        " with the road that adjoins it"
      }

      "It's {metres(parcel.width())} m wide{with_others}, and needs {metres(least)} m."
    }
    :behind_lane => "It can be reached from the entrance only through a lane."
    :short_frontage => {
      length = parcel.access.frontage()?.span.length() else 0
      "It has {metres(length)} m of frontage, and needs {metres(rules.frontage.units)} m."
    }
    :too_small =>
      "It has {square_metres(rect.area())} m², and needs {rules.plot_area.with_commas()} m²."
    :too_large => {
      greatest = rules.greatest_area else panic("a plot is only too large if there's a limit")
      "It has {figures.square_metres_rounded_up(rect.area())} m², and may have at most {greatest.with_commas()} m²."
    }
    :no_room_to_build => {
      left = parcel.building.map(building => "{dimensions(building)} m") else "nothing"
      "Its margins leave {left}, and a building needs {metres(rules.building_width.units)} m each way."
    }
  }
}

// Two pieces may meet at a corner though the roads that they're part of share an edge.
fn touches_only_a_corner(parcel: Parcel, parcels: [Parcel]) -> Bool {
  not adjoins_a_connected_road(parcel)
    and parcels.any(
      road => road.is_connected() and meet_at_a_corner(road.piece.rect, parcel.piece.rect)
    )
}

fn adjoins_a_connected_road(parcel: Parcel) -> Bool { parcel.access_if_widened is not :landlocked }
