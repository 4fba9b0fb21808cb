// The open space that a plot has to keep round its building.
import json { Json }
import ./geometry { Rect, Side, opposite, span_between }
import ./lengths { Distance }

pub data Margins { front: Distance = 3, rear: Distance = 1.5, side: Distance = 1 }
pub Margins is Json

// In centimetres. A corner plot keeps at least its front margin from its other road too.
pub fn Margins.on_side(self, side: Side, plot: Rect, front: Side, roads: [Rect]) -> Int {
  claim result == @due(side, front, has_road_on(side, plot, roads))

  prove every road in roads {
    if plot.contact(side, road) is some(span) { plot.steps_into(road, side, span.from) }
  }

  own = if side == front { @front } else if side == opposite(front) { @rear } else { @side }
  is_on_a_road = roads.any(road => plot.contact(side, road) is not none)
  if is_on_a_road { max(own.units, @front.units) } else { own.units }
}

// Returns what's left for building, or none if the margins take the whole plot.
pub fn Margins.leave(self, plot: Rect, front: Side, roads: [Rect]) -> Rect? {
  // It's all of the land that's clear of the four margins, and no more.
  claim every x: Int, y: Int {
    (result is some(left) and left.has(x, y)) == @allow(x, y, plot, front, roads)
  }

  // Nothing is built outside the plot, or nearer than the front margin to a road beside it.
  claim every x: Int, y: Int, side: Side {
    if result is some(left) and left.has(x, y) {
      plot.has(x, y) and every road in roads {
        plot.contact(side, road) is none or depth_from(side, plot, x, y) >= @front.units
      }
    }
  }

  claim if result is some(left) { left.area() <= plot.area() }

  north = plot.y.from + @on_side(:north, plot, front, roads)
  east = plot.x.to - @on_side(:east, plot, front, roads)
  south = plot.y.to - @on_side(:south, plot, front, roads)
  west = plot.x.from + @on_side(:west, plot, front, roads)
  Rect { x: try span_between(west, east), y: try span_between(north, south) }
}

// Whether the square centimetre at x, y may be built on.
pub spec fn Margins.allow(self, x: Int, y: Int, plot: Rect, front: Side, roads: [Rect]) -> Bool {
  every side: Side {
    depth_from(side, plot, x, y) >= @due(side, front, has_road_on(side, plot, roads))
  }
}

// The margin that the requirements ask for. Each pair of sides is spelled out, so that this doesn't
// rest on `opposite`.
spec fn Margins.due(self, side: Side, front: Side, has_road: Bool) -> Int {
  least = if has_road { @front.units } else { 0 }
  match (front, side) {
    (:north, :north) | (:east, :east) | (:south, :south) | (:west, :west) => @front.units
    (:north, :south) | (:east, :west) | (:south, :north) | (:west, :east) => max(@rear.units, least)
    else => max(@side.units, least)
  }
}

spec fn has_road_on(side: Side, plot: Rect, roads: [Rect]) -> Bool {
  any road in roads {
    any at: Int { plot.steps_into(road, side, at) }
  }
}

// How much of the plot lies between one of its sides and the square centimetre at x, y.
pub spec fn depth_from(side: Side, plot: Rect, x: Int, y: Int) -> Int {
  match side {
    :north => y - plot.y.from
    :east => plot.x.to - (x + 1)
    :south => plot.y.to - (y + 1)
    :west => x - plot.x.from
  }
}
