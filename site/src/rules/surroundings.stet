// Choosing the roads that give a piece its access.
import ./classes { PlotRules }
import ./cutting { Piece }
import ./geometry { Rect }
import ./parcel { Parcel }
import ./road_facts { RoadFacts }

// What the pieces of one class are measured against. Only `usable` roads give access, and the
// `connected` ones would if they were wide enough. All still need a margin, since they're meant to
// be mended.
pub type Surroundings {
  pub readonly roads: List<Rect>,
  pub readonly connected: List<Rect>,
  pub readonly usable: List<Rect>,
  pub readonly are_all_usable: Bool,
  pub readonly rules: PlotRules,
}
  claim @are_all_usable == (@connected == @usable)

pub fn Surroundings.new(
  pieces: [Piece],
  all_facts: [RoadFacts],
  roads: [Rect],
  rules: PlotRules,
) -> Surroundings {
  proved require all_facts.size == pieces.size
  claim result.roads == roads and result.rules == rules
  claim result.are_chosen_from(pieces, all_facts)

  connected = rects_where(pieces, all_facts, it => it.is_connected())
  usable = rects_where(pieces, all_facts, it => gives_access(it, rules))
  Surroundings { roads, connected, usable, are_all_usable: connected == usable, rules }
}

fn gives_access(road: RoadFacts, rules: PlotRules) -> Bool {
  road.is_connected() and road.width() >= max(rules.road_width.units, road.width_needed)
}

fn rects_where(
  pieces: [Piece],
  all_facts: [RoadFacts],
  is_chosen: pure fn(RoadFacts) -> Bool,
) -> List<Rect> {
  proved require all_facts.size == pieces.size

  var rects = List<Rect>()
  for at, facts in all_facts {
    if is_chosen(facts) { rects.push(pieces[at].rect) }
  }

  rects
}

// A usable road is connected, passes the width check and is wide enough for the class.
pub spec fn is_usable(road: RoadFacts, rules: PlotRules) -> Bool {
  road.route is not none
    and road.roadway.is_at_least(road.width_needed)
    and road.roadway.is_at_least(rules.road_width.units)
}

pub spec fn usable_roads(parcels: [Parcel], rules: PlotRules) -> [Rect] {
  parcels.filter(it => is_usable(it.road_facts, rules)).map(it => it.piece.rect)
}

pub spec fn connected_roads(parcels: [Parcel]) -> [Rect] {
  parcels.filter(it => it.road_facts.route is not none).map(it => it.piece.rect)
}

pub spec fn Surroundings.are_chosen_from(self, pieces: [Piece], all_facts: [RoadFacts]) -> Bool {
  pieces.size == all_facts.size and every rect: Rect {
    @connected.has(rect)
        == (any at, it in all_facts { pieces[at].rect == rect and it.route is not none })
      and @usable.has(rect)
        == any at, it in all_facts { pieces[at].rect == rect and is_usable(it, @rules) }
  }
}

// The code chooses roads from among the pieces, and the claims from among the finished parcels.
pub proof fn same_roads(
  around: Surroundings,
  pieces: [Piece],
  all_facts: [RoadFacts],
  parcels: [Parcel],
) {
  require around.are_chosen_from(pieces, all_facts) and parcels.size == pieces.size
  require every at, parcel in parcels {
    parcel.piece == pieces[at] and parcel.road_facts == all_facts[at]
  }

  claim every rect: Rect {
    around.connected.has(rect) == connected_roads(parcels).has(rect)
  }

  claim every rect: Rect {
    around.usable.has(rect) == usable_roads(parcels, around.rules).has(rect)
  }
}
