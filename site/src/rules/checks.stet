// The checklist that a whole layout is held to.
import ./cutting { Land }
import ./layout { Layout }
import ./statement { Statement }
import ./survey { Fault, Parcel }

pub type Check =
  | cuts_fit
  | all_land_used
  | entrance
  | roads_connect
  | road_width
  | plot_access
  | plot_area
  | room_to_build
  | parks_usable
  | open_space

// The check that each fault is reported under.
pub table check_for(land: Land, fault: Fault) -> Check {
  _            | :does_not_fit                 => :cuts_fit
  _            | :left_over                    => :all_land_used
  :used(:park) | _                             => :parks_usable
  _            | :cut_off                      => :roads_connect
  _            | :too_narrow                   => :road_width
  _            | :no_access or :short_frontage => :plot_access
  _            | :too_small                    => :plot_area
  _            | :no_room_to_build             => :room_to_build
}

// `failing` has the indexes of the parcels that are at fault.
pub data Outcome { key check: Check, is_met: Bool, failing: List<Size> }

pub fn checklist(layout: Layout, parcels: [Parcel], totals: Statement) -> List<Outcome> {
  // No fault goes unreported, and no shortage of open space.
  claim every index, parcel in parcels {
    every fault in parcel.faults {
      any it in result {
        it.check == check_for(parcel.piece.land, fault) and not it.is_met and it.failing.has(index)
      }
    }
  }

  claim result.all(it => it.is_met)
    == (parcels.all(parcel => parcel.passes())
      and totals.has_enough_open_space()
      and is_entrance_sound(layout, parcels))

  Check.all.map(check => outcome_of(check, layout, parcels, totals))
}

fn outcome_of(check: Check, layout: Layout, parcels: [Parcel], totals: Statement) -> Outcome {
  claim result.check == check
  claim every index, parcel in parcels { result.failing.has(index) == fails_under(check, parcel) }
  claim result.is_met == match check {
    :entrance => is_entrance_sound(layout, parcels)
    :open_space => totals.has_enough_open_space()
    else => every parcel in parcels { not fails_under(check, parcel) }
  }

  failing = failing_under(check, parcels)
  is_met = match check {
    :entrance => is_entrance_sound(layout, parcels)
    :open_space => totals.has_enough_open_space()
    else => failing.is_empty()
  }

  Outcome { check, is_met, failing }
}

fn failing_under(check: Check, parcels: [Parcel]) -> List<Size> {
  claim every index, parcel in parcels { result.has(index) == fails_under(check, parcel) }
  claim every index in result { index < parcels.size }

  var indexes = List<Size>()
  for index, parcel in parcels {
    if fails_under(check, parcel) { indexes.push(index) }
  }

  indexes
}

fn fails_under(check: Check, parcel: Parcel) -> Bool {
  parcel.faults.any(fault => check_for(parcel.piece.land, fault) == check)
}

fn is_entrance_sound(layout: Layout, parcels: [Parcel]) -> Bool {
  layout.is_entrance_on_site() and parcels.any(parcel => parcel.route is not none)
}
