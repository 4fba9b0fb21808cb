// The checklist that a whole layout is held to.
import ./class_shares { reaches_its_share, standing_of }
import ./classes { ClassId, PlotClass }
import ./cutting { Land }
import ./faults { has_its_faults }
import ./layout { Layout }
import ./parcel { Fault, Parcel }
import ./requirements { Requirements }
import ./statement { Statement }

pub type Check =
  | cuts_fit
  | all_land_used
  | entrance
  | roads_connect
  | road_width
  | lanes
  | plot_access
  | plot_area
  | room_to_build
  | parks_usable
  | open_space
  | share(ClassId)

// The check that each fault is reported under.
pub table check_for(land: Land, fault: Fault) -> Check {
  _            | :does_not_fit            => :cuts_fit
  _            | :left_over               => :all_land_used
  :used(:park) | _                        => :parks_usable
  _            | :cut_off                 => :roads_connect
  _            | :behind_lane             => :lanes
  _            | :too_narrow              => :road_width
  _            | :no_access or :short_frontage or :narrow_road => :plot_access
  _            | :too_small or :too_large => :plot_area
  _            | :no_room_to_build        => :room_to_build
}

// `failing` has the indexes of the parcels that are at fault.
pub data Outcome { key check: Check, is_met: Bool, failing: List<Size> }

pub fn checklist(layout: Layout, parcels: [Parcel], totals: Statement) -> List<Outcome> {
  // No fault goes unreported, and no shortage of open space.
  claim every index, parcel in parcels {
    every fault in parcel.faults {
      any it in result {
        it.check == check_for(parcel.piece.land, fault) and not it.is_met and it.failing.has(index)
      }
    }
  }

  claim result.all(it => it.is_met)
    == (parcels.all(parcel => parcel.passes())
      and totals.has_enough_open_space()
      and is_entrance_sound(layout, parcels)
      and every class in layout.requirements.classes {
        class.share == 0 or reaches_its_share(class, parcels)
      })

  // A share's check is met just when that class's passing plots reach it.
  claim every it in result {
    every class in layout.requirements.classes {
      if it.check == :share(class.id) { it.is_met == reaches_its_share(class, parcels) }
    }
  }

  // Each check that applies appears once, and names just the pieces that break its own rule, once
  // each.
  claim every check: Check {
    result.count(it => it.check == check)
      == if applies(check, layout.requirements, parcels) { 1 } else { 0 }
  }

  claim if (every parcel in parcels { has_its_faults(parcel, layout.requirements) }) {
    every it in result { is_accurate(it, layout, parcels, totals) }
  }

  checks = checks_on(layout.requirements, parcels)
  outcomes = checks.map(check => outcome_of(check, layout, parcels, totals))
  prove checks.has(:entrance) and checks.has(:open_space)
  prove every class in layout.requirements.classes {
    class.share == 0 or checks.has(:share(class.id))
  }

  prove every check in checks { applies(check, layout.requirements, parcels) }
  prove every parcel in parcels {
    every fault in parcel.faults { checks.has(check_for(parcel.piece.land, fault)) }
  }

  prove if outcomes.all(it => it.is_met) {
    every parcel in parcels { parcel.passes() }
  } by {
    prove every parcel in parcels {
      parcel.passes() or fails_under(check_for(parcel.piece.land, parcel.faults[0]), parcel)
    }
  }

  outcomes
}

spec fn applies(check: Check, required: Requirements, parcels: [Parcel]) -> Bool {
  match check {
    :lanes => any parcel in parcels { parcel.is_lane(required) or parcel.faults.has(:behind_lane) }
    :share(id) => has_a_share(id, required.classes)
    else => true
  }
}

fn checks_on(required: Requirements, parcels: [Parcel]) -> List<Check> {
  claim every check: Check {
    result.count_of(check) == if applies(check, required, parcels) { 1 } else { 0 }
  }

  var checks: List<Check> = [:cuts_fit, :all_land_used, :entrance, :roads_connect, :road_width]
  if parcels.any(it => it.is_lane(required) or it.faults.has(:behind_lane)) { checks.push(:lanes) }
  checks.extend([:plot_access, :plot_area, :room_to_build, :parks_usable, :open_space])
  checks + share_checks(required)
}

fn share_checks(required: Requirements) -> List<Check> {
  claim every check: Check {
    result.count_of(check)
      == if check is :share(id) and has_a_share(id, required.classes) { 1 } else { 0 }
  }

  var checks = List<Check>()
  for at, class in required.classes {
    invariant every check: Check {
      checks.count_of(check)
        == if check is :share(id) and has_a_share(id, required.classes[..at]) { 1 } else { 0 }
    }

    prove every earlier in required.classes[..at] { earlier.id != class.id }
    if class.share > 0 { checks.push(:share(class.id)) }
  }

  checks
}

spec fn has_a_share(id: ClassId, classes: [PlotClass]) -> Bool {
  any class in classes { class.id == id and class.share > 0 }
}

spec fn is_accurate(it: Outcome, layout: Layout, parcels: [Parcel], totals: Statement) -> Bool {
  (every index in it.failing { index < parcels.size })
    and (every index, parcel in parcels {
      it.failing.count_of(index)
        == if breaks(it.check, parcel, layout.requirements) { 1 } else { 0 }
    })
    and it.is_met == match it.check {
      :entrance => layout.is_entrance_on_site()
        and any parcel in parcels { parcel.road_facts.route is not none }
      :open_space => totals.open_space >= totals.open_space_needed
      :share(id) => is_share_met(id, layout.requirements, parcels)
      else => it.failing.size == 0
    }
}

// What each check asks of a piece, in the piece's own measurements and not by its faults.
spec fn breaks(check: Check, parcel: Parcel, required: Requirements) -> Bool {
  (rect, has_access) = (parcel.piece.rect, parcel.access is :enough(_))
  rules = required.rules_for(parcel.piece.class)
  match (check, parcel.piece.land) {
    (:cuts_fit, :uncut(_)) | (:all_land_used, :left_over) => true
    (:roads_connect, :used(:road)) => parcel.road_facts.route is none
    (:road_width, :used(:road)) =>
      not parcel.road_facts.roadway.is_at_least(parcel.road_facts.width_needed)
    (:lanes, :used(:road)) => parcel.road_facts.is_reached_by_lane
      and parcel.road_facts.roadway.is_at_least(required.road_width.units)
    (:plot_access, :used(:plot)) => not has_access
    (:plot_area, :used(:plot)) => rect.area() < rules.plot_area * 10_000
      or (rules.greatest_area is some(greatest) and rect.area() > greatest * 10_000)
    (:room_to_build, :used(:plot)) => has_access
      and not (parcel.building is some(building)
        and building.is_at_least(rules.building_width.units))
    (:parks_usable, :used(:park)) => not ((has_access or parcel.adjoins_open_space)
      and rect.is_at_least(required.park_width.units))
    else => false
  }
}

proof fn listed_for_its_own_rule(check: Check, parcel: Parcel, required: Requirements) {
  require has_its_faults(parcel, required)
  claim fails_under(check, parcel) == breaks(check, parcel, required)
}

fn outcome_of(check: Check, layout: Layout, parcels: [Parcel], totals: Statement) -> Outcome {
  claim result.check == check
  claim every index, parcel in parcels { result.failing.has(index) == fails_under(check, parcel) }
  claim if (every parcel in parcels { has_its_faults(parcel, layout.requirements) }) {
    is_accurate(result, layout, parcels, totals)
  } by {
    prove every parcel in parcels {
      fails_under(check, parcel) == breaks(check, parcel, layout.requirements)
    } by {
      listed_for_its_own_rule(check, parcel, layout.requirements)
    }
  }

  claim result.is_met == match check {
    :entrance => is_entrance_sound(layout, parcels)
    :open_space => totals.has_enough_open_space()
    :share(id) => is_share_met(id, layout.requirements, parcels)
    else => every parcel in parcels { not fails_under(check, parcel) }
  }

  failing = failing_under(check, parcels)
  is_met = match check {
    :entrance => is_entrance_sound(layout, parcels)
    :open_space => totals.has_enough_open_space()
    :share(id) => is_share_met(id, layout.requirements, parcels)
    else => failing.is_empty()
  }

  Outcome { check, is_met, failing }
}

fn failing_under(check: Check, parcels: [Parcel]) -> List<Size> {
  claim every index, parcel in parcels { result.has(index) == fails_under(check, parcel) }
  claim every index in result { index < parcels.size }
  claim every index in 0..parcels.size { result.count_of(index) <= 1 }

  var indexes = List<Size>()
  for index, parcel in parcels {
    if fails_under(check, parcel) { indexes.push(index) }
  }

  indexes
}

fn fails_under(check: Check, parcel: Parcel) -> Bool {
  parcel.faults.any(fault => check_for(parcel.piece.land, fault) == check)
}

fn is_entrance_sound(layout: Layout, parcels: [Parcel]) -> Bool {
  layout.is_entrance_on_site() and parcels.any(parcel => parcel.is_connected())
}

fn is_share_met(id: ClassId, required: Requirements, parcels: [Parcel]) -> Bool {
  claim every class in required.classes {
    if class.id == id { result == reaches_its_share(class, parcels) }
  }

  required.class(id) is some(class) and standing_of(class, parcels).is_enough()
}
