// A piece of the site, with all that the survey has found out about it.
import ./access { Access }
import ./cutting { Piece }
import ./geometry { Rect }
import ./requirements { Requirements }
import ./road_facts { RoadFacts, is_lane }

pub type Fault =
  | does_not_fit
  | left_over
  | cut_off
  | too_narrow
  | behind_lane
  | no_access
  | short_frontage
  | narrow_road
  | too_small
  | too_large
  | no_room_to_build

// Pieces are numbered from 1 for each use. Only a plot with access has a `building`.
pub data Parcel {
  piece: Piece,
  number: Int,
  road_facts: RoadFacts,
  access: Access,
  // The access that it would have if no road were too narrow.
  access_if_widened: Access,
  // Whether it's a park that shares enough edge with one that counts.
  adjoins_open_space: Bool,
  building: Rect?,
  faults: List<Fault>,
}

pub fn Parcel.passes(self) -> Bool { @faults.is_empty() }

pub fn Parcel.is_connected(self) -> Bool { @road_facts.is_connected() }

pub fn Parcel.width(self) -> Int { @road_facts.width() }

pub fn Parcel.is_lane(self, required: Requirements) -> Bool {
  is_lane(@piece, @road_facts.roadway, @road_facts.width_needed, required)
}

pub fn Parcel.building_area(self) -> Int { @building?.area() else 0 }
