// Where one piece of road joins another, or the entrance.
import ./access { beside, is_on_road, stretches_on }
import ./geometry { Rect, Side, shared_edge }
import ./lengths { Length }

// A junction is an unbroken stretch of one side that lies along road, and is at least `least` long.
// This says that `rect` has one, and that some of it is along `other`.
pub spec fn opens_onto(rect: Rect, other: Rect, roads: [Rect], least: Length) -> Bool {
  opaque
  any side: Side { opens_on_side(rect, side, other, roads, least) }
}

spec fn opens_on_side(rect: Rect, side: Side, other: Rect, roads: [Rect], least: Length) -> Bool {
  any from: Int, to: Int {
    to - from >= least.units
      and is_on_road(rect, side, from, to, roads)
      and rect.contact(side, other) is some(contact)
      and contact.from < to
      and from < contact.to
  }
}

pub spec fn are_joined(a: Rect, b: Rect, roads: [Rect], least: Length) -> Bool {
  opens_onto(a, b, roads, least) or opens_onto(b, a, roads, least)
}

// A piece of road or the gate, with the roads that its own junctions run along.
pub data Meetings { rect: Rect, along: List<Rect> }

pub spec fn Meetings.are_right(self, roads: [Rect], least: Length) -> Bool {
  every road in roads { @along.has(road) == opens_onto(@rect, road, roads, least) }
}

pub fn Meetings.new(rect: Rect, roads: [Rect], least: Length) -> Meetings {
  claim result.rect == rect and result.are_right(roads, least)

  near = beside(rect, roads)
  along = Side.all.flat_map(side => joined_on(rect, side, near, least))
  prove every road in roads { along.has(road) == opens_onto(rect, road, roads, least) } by {
    prove every side: Side {
      joined_on(rect, side, near, least).has(road) == opens_on_side(rect, side, road, roads, least)
    }
  }

  Meetings { rect, along }
}

pub fn Meetings.has_junction_with(self, other: Meetings) -> Bool { @along.has(other.rect) }

pub fn Meetings.joins(self, other: Meetings) -> Bool {
  // Most pairs don't touch at all, which is quicker to see.
  shared_edge(@rect, other.rect) > 0
    and (@has_junction_with(other) or other.has_junction_with(self))
}

// Roads that share no edge, as at a corner, are never joined.
pub proof fn a_junction_needs_an_edge(a: Rect, b: Rect, roads: [Rect], least: Length) {
  claim if are_joined(a, b, roads, least) { shared_edge(a, b) > 0 }
}

// Two pieces that share the whole junction width are always joined.
pub proof fn a_wide_edge_is_a_junction(a: Rect, b: Rect, roads: [Rect], least: Length) {
  require roads.has(b) and shared_edge(a, b) >= least.units
  claim opens_onto(a, b, roads, least)

  prove every side: Side {
    if a.contact(side, b) is some(span) {
      is_on_road(a, side, span.from, span.to, roads) and opens_on_side(a, side, b, roads, least)
    }
  }
}

fn joined_on(rect: Rect, side: Side, roads: [Rect], least: Length) -> List<Rect> {
  claim every road: Rect {
    result.has(road) == (roads.has(road) and opens_on_side(rect, side, road, roads, least))
  }

  junctions = stretches_on(rect, side, roads).filter(it => it.length() >= least.units)
  roads.filter(
    road => rect.contact(side, road) is some(contact) and junctions.any(it => it.overlaps(contact))
  )
}
