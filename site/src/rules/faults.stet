// Holding a piece that has been measured to the requirements.
import ./access { Access }
import ./areas { square_metre }
import ./classes { PlotRules }
import ./geometry { Rect }
import ./parcel { Fault, Parcel }
import ./requirements { Requirements }
import ./road_facts { RoadFacts }

// `rules` are those of the piece's own class.
pub fn faults_of(parcel: Parcel, rules: PlotRules, required: Requirements) -> List<Fault> {
  rect = parcel.piece.rect
  no_way_in = access_faults(parcel.access, parcel.access_if_widened)
  match parcel.piece.land {
    :used(:plot) => no_way_in + plot_faults(rect, parcel.access, parcel.building, rules)
    :used(:road) => road_faults(parcel.road_facts, required)
    :used(:park) if parcel.adjoins_open_space => park_faults(rect, required)
    :used(:park) => no_way_in + park_faults(rect, required)
    :left_over => [Fault.left_over]
    :uncut(_) => [Fault.does_not_fit]
  }
}

fn plot_faults(plot: Rect, access: Access, building: Rect?, rules: PlotRules) -> List<Fault> {
  var faults = List<Fault>()
  if plot.area() < rules.plot_area * square_metre { faults.push(:too_small) }
  if rules.greatest_area is some(greatest) and plot.area() > greatest * square_metre {
    faults.push(:too_large)
  }

  building_width = building?.narrowest() else 0
  if access is :enough(_) and building_width < rules.building_width.units {
    faults.push(:no_room_to_build)
  }

  faults
}

fn road_faults(facts: RoadFacts, required: Requirements) -> List<Fault> {
  var faults = List<Fault>()
  width = facts.width()
  if not facts.is_connected() { faults.push(:cut_off) }
  if width < facts.width_needed { faults.push(:too_narrow) }
  if facts.is_reached_by_lane and width >= required.road_width.units { faults.push(:behind_lane) }
  faults
}

fn park_faults(park: Rect, required: Requirements) -> List<Fault> {
  if park.narrowest() < required.park_width.units { [:too_narrow] } else { [] }
}

fn access_faults(access: Access, if_widened: Access) -> List<Fault> {
  match access {
    :enough(_) => []
    _ if if_widened is :enough(_) => [:narrow_road]
    :too_little(_) => [:short_frontage]
    :landlocked => [:no_access]
  }
}

// A piece has each fault that it deserves, once, and no others.
pub spec fn has_its_faults(parcel: Parcel, required: Requirements) -> Bool {
  every fault: Fault {
    parcel.faults.count_of(fault) == if deserves(fault, parcel, required) { 1 } else { 0 }
  }
}

spec fn deserves(fault: Fault, parcel: Parcel, required: Requirements) -> Bool {
  (rect, land) = (parcel.piece.rect, parcel.piece.land)
  rules = required.rules_for(parcel.piece.class)
  would_have_access = parcel.access_if_widened is :enough(_)
  match (fault, land) {
    (:does_not_fit, :uncut(_)) | (:left_over, :left_over) => true
    (:cut_off, :used(:road)) => parcel.road_facts.route is none
    (:too_narrow, :used(:road)) =>
      not parcel.road_facts.roadway.is_at_least(parcel.road_facts.width_needed)
    (:behind_lane, :used(:road)) => parcel.road_facts.is_reached_by_lane
      and parcel.road_facts.roadway.is_at_least(required.road_width.units)
    (:too_narrow, :used(:park)) => not rect.is_at_least(required.park_width.units)
    (_, :used(:park)) if parcel.adjoins_open_space => false
    (:no_access, :used(:plot | :park)) => parcel.access is :landlocked and not would_have_access
    (:short_frontage, :used(:plot | :park)) =>
      parcel.access is :too_little(_) and not would_have_access
    (:narrow_road, :used(:plot | :park)) => parcel.access is not :enough(_) and would_have_access
    (:too_small, :used(:plot)) => rect.area() < rules.plot_area * 10_000
    (:too_large, :used(:plot)) =>
      rules.greatest_area is some(greatest) and rect.area() > greatest * 10_000
    (:no_room_to_build, :used(:plot)) => parcel.access is :enough(_)
      and not (parcel.building is some(building)
        and building.is_at_least(rules.building_width.units))
    else => false
  }
}

// A piece passes just when it meets all that's required of its use, and a plot of its own class.
pub spec fn is_judged_fairly(parcel: Parcel, required: Requirements) -> Bool {
  (rect, rules) = (parcel.piece.rect, required.rules_for(parcel.piece.class))
  match parcel.piece.land {
    :used(:plot) => parcel.faults.is_empty()
      == (parcel.access is :enough(_)
        and rect.area() >= rules.plot_area * 10_000
        and (if rules.greatest_area is some(greatest) { rect.area() <= greatest * 10_000 })
        and parcel.building is some(building)
        and building.is_at_least(rules.building_width.units))
    :used(:road) => parcel.faults.is_empty()
      == (parcel.road_facts.route is not none
        and parcel.road_facts.roadway.is_at_least(parcel.road_facts.width_needed)
        and not (parcel.road_facts.is_reached_by_lane
          and parcel.road_facts.roadway.is_at_least(required.road_width.units)))
    :used(:park) => parcel.faults.is_empty()
      == ((parcel.access is :enough(_) or parcel.adjoins_open_space)
        and rect.is_at_least(required.park_width.units))
    :left_over => parcel.faults.has(:left_over)
    :uncut(_) => parcel.faults.has(:does_not_fit)
  }
}
