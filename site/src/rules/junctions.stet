// Where one piece of road joins another, or the entrance.
import ./access { beside, is_on_road, stretches_on }
import ./geometry { Rect, Side, shared_edge }
import ./lengths { Length }

// A junction is an unbroken stretch of one side that lies along road, and is at least `least` long.
// This says that `rect` has one, and that some of it is along `other`.
pub spec fn opens_onto(rect: Rect, other: Rect, roads: [Rect], least: Length) -> Bool {
  any side: Side, from: Int, to: Int, at: Int {
    to - from >= least.units
      and is_on_road(rect, side, from, to, roads)
      and from <= at < to
      and rect.steps_into(other, side, at)
  }
}

pub spec fn are_joined(a: Rect, b: Rect, roads: [Rect], least: Length) -> Bool {
  opens_onto(a, b, roads, least) or opens_onto(b, a, roads, least)
}

// A piece of road or the gate, with the roads that its own junctions run along.
pub data Meetings { rect: Rect, along: List<Rect> }

pub fn Meetings.new(rect: Rect, roads: [Rect], least: Length) -> Meetings {
  claim result.rect == rect
  claim every road in roads {
    result.along.has(road) == opens_onto(rect, road, roads, least)
  }

  near = beside(rect, roads)
  Meetings { rect, along: Side.all.flat_map(side => joined_on(rect, side, near, least)) }
}

pub fn Meetings.has_junction_with(self, other: Meetings) -> Bool { @along.has(other.rect) }

pub fn Meetings.joins(self, other: Meetings) -> Bool {
  // Most pairs don't touch at all, which is quicker to see.
  shared_edge(@rect, other.rect) > 0
    and (@has_junction_with(other) or other.has_junction_with(self))
}

fn joined_on(rect: Rect, side: Side, roads: [Rect], least: Length) -> List<Rect> {
  junctions = stretches_on(rect, side, roads).filter(it => it.length() >= least.units)
  roads.filter(
    road => rect.contact(side, road) is some(contact) and junctions.any(it => it.has(contact.from))
  )
}
