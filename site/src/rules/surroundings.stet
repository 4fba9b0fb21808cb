// Choosing the roads that give a piece its access.
import ./access { Access, access_of, is_on_road }
import ./classes { PlotRules }
import ./cutting { Piece }
import ./geometry { Rect, Side }
import ./lengths { Length }
import ./parcel { Parcel }
import ./road_facts { RoadFacts }

// What the pieces of one class are measured against. Only `usable` roads give access, which are
// those that are connected, pass the width check and are wide enough for that class. The others
// still need a margin, since they're meant to be mended.
pub type Surroundings {
  pub readonly roads: List<Rect>,
  pub readonly connected: List<Rect>,
  pub readonly usable: List<Rect>,
  pub readonly are_all_usable: Bool,
  pub readonly rules: PlotRules,
}
  claim @are_all_usable == (@connected == @usable)

pub fn Surroundings.new(
  pieces: [Piece],
  all_facts: [RoadFacts],
  roads: [Rect],
  rules: PlotRules,
) -> Surroundings {
  proved require all_facts.size == pieces.size
  claim result.roads == roads and result.rules == rules
  claim are_those_that_serve(result.connected, pieces, all_facts, 0)
  claim are_those_that_serve(result.usable, pieces, all_facts, rules.road_width.units)

  connected = connected_rects(pieces, all_facts, 0)
  usable = connected_rects(pieces, all_facts, rules.road_width.units)
  Surroundings { roads, connected, usable, are_all_usable: connected == usable, rules }
}

// The connected roads that pass the width check and are at least `least` wide, or all of them if
// that's 0.
fn connected_rects(pieces: [Piece], all_facts: [RoadFacts], least: Int) -> List<Rect> {
  proved require all_facts.size == pieces.size
  claim are_those_that_serve(result, pieces, all_facts, least)

  var rects = List<Rect>()
  for index, facts in all_facts {
    if not facts.is_connected() { continue }
    if least == 0 or facts.width() >= max(least, facts.width_needed) {
      rects.push(pieces[index].rect)
    }
  }

  rects
}

spec fn are_those_that_serve(
  rects: [Rect],
  pieces: [Piece],
  all_facts: [RoadFacts],
  least: Int,
) -> Bool {
  all_facts.size == pieces.size
    and (every rect in rects {
      any index, facts in all_facts {
        pieces[index].rect == rect
          and facts.route is not none
          and serves(facts.roadway, facts.width_needed, least)
      }
    })
    and every index, facts in all_facts {
      if facts.route is not none and serves(facts.roadway, facts.width_needed, least) {
        rects.has(pieces[index].rect)
      }
    }
}

// Whether a road passes the width check and is at least `least` wide. A `least` of 0 asks for
// neither.
pub spec fn serves(roadway: Rect, width_needed: Int, least: Int) -> Bool {
  least == 0 or (roadway.is_at_least(width_needed) and roadway.is_at_least(least))
}

// Only connected roads that serve a need of `road_width` count.
pub spec fn is_its_access(
  access: Access,
  rect: Rect,
  parcels: [Parcel],
  road_width: Int,
  least: Length,
) -> Bool {
  // Its frontage is a real one, and is called enough just when it is.
  is_real = if access is :enough(front) | :too_little(front) {
    (front.span.length() >= least.units) == (access is :enough(_))
      and is_on_connected_road(
        rect, front.side, front.span.from, front.span.to, parcels, road_width,
      )
  }

  // Access is never refused where there's enough frontage, and no better frontage is passed over.
  is_real and every side: Side, from: Int, to: Int {
    if from < to and is_on_connected_road(rect, side, from, to, parcels, road_width) {
      (to - from < least.units or access is :enough(_))
        and access.is_no_worse_than(rect, side, to - from, least)
    }
  }
}

spec fn is_on_connected_road(
  rect: Rect,
  side: Side,
  from: Int,
  to: Int,
  parcels: [Parcel],
  road_width: Int,
) -> Bool {
  every at in from..to {
    any road in parcels {
      road.road_facts.route is not none
        and serves(road.road_facts.roadway, road.road_facts.width_needed, road_width)
        and rect.steps_into(road.piece.rect, side, at)
    }
  }
}

pub proof fn from_its_roads(
  access: Access,
  rect: Rect,
  rects: [Rect],
  pieces: [Piece],
  all_facts: [RoadFacts],
  parcels: [Parcel],
  least: Int,
  frontage: Length,
) {
  require parcels.size == pieces.size and all_facts.size == pieces.size
  require every index, parcel in parcels {
    parcel.piece == pieces[index] and parcel.road_facts == all_facts[index]
  }

  require are_those_that_serve(rects, pieces, all_facts, least)
  require access_of(rect, rects, frontage) returns _
  require access == access_of(rect, rects, frontage)
  claim is_its_access(access, rect, parcels, least, frontage)

  prove every side: Side, from: Int, to: Int {
    is_on_road(rect, side, from, to, rects)
      == is_on_connected_road(rect, side, from, to, parcels, least)
  }
}
