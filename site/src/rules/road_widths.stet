// How wide a road is on the ground, however many pieces it's in.
//
// A piece is as wide as the widest rectangle that holds it and is all road.
import ./cutting { Piece }
import ./geometry { Rect, Side, Span, opposite }

pub spec fn is_wide_enough(road: Rect, pieces: [Piece], least: Int) -> Bool {
  any rect: Rect {
    road.is_within(rect) and rect.narrowest() >= least and is_all_road(rect, pieces)
  }
}

pub spec fn is_widest(rect: Rect, road: Rect, pieces: [Piece]) -> Bool {
  road.is_within(rect) and is_all_road(rect, pieces) and every other: Rect {
    if road.is_within(other) and is_all_road(other, pieces) {
      other.narrowest() <= rect.narrowest()
    }
  }
}

spec fn is_all_road(rect: Rect, pieces: [Piece]) -> Bool {
  every x: Int, y: Int {
    if rect.has(x, y) {
      any piece in pieces { piece.land == :used(:road) and piece.rect.has(x, y) }
    }
  }
}

// Returns the widest rectangle of road round each road, and its own rectangle for any other piece.
pub fn widest_rects(pieces: [Piece], site: Rect) -> List<Rect> {
  proved require covers_exactly(pieces, site)
  claim result.size == pieces.size
  claim every index, piece in pieces {
    if piece.land == :used(:road) { is_widest(result[index], piece.rect, pieces) }
  }

  obstacles = obstacles_in(pieces, site)
  pieces.map(it => if it.is_used_as(:road) { widest_round(it.rect, obstacles) } else { it.rect })
}

pub spec fn covers_exactly(pieces: [Piece], site: Rect) -> Bool {
  every x: Int, y: Int {
    pieces.count(piece => piece.rect.has(x, y)) == if site.has(x, y) { 1 } else { 0 }
  }
}

// The pieces that aren't road, and a wall along each side of the site.
fn obstacles_in(pieces: [Piece], site: Rect) -> List<Rect> {
  walls = [
    Rect { ..site, y: Span { from: site.y.from - 1, to: site.y.from } },
    Rect { ..site, x: Span { from: site.x.to, to: site.x.to + 1 } },
    Rect { ..site, y: Span { from: site.y.to, to: site.y.to + 1 } },
    Rect { ..site, x: Span { from: site.x.from - 1, to: site.x.from } },
  ]

  pieces.filter(piece => not piece.is_used_as(:road)).map(piece => piece.rect) + walls
}

spec fn is_clear(rect: Rect, obstacles: [Rect]) -> Bool {
  every it in obstacles { not (rect.x.overlaps(it.x) and rect.y.overlaps(it.y)) }
}

// Returns the road's own rectangle unless one is wider.
fn widest_round(road: Rect, obstacles: [Rect]) -> Rect {
  proved require is_clear(road, obstacles)
  claim road.is_within(result) and is_clear(result, obstacles)
  claim every other: Rect {
    if road.is_within(other) and is_clear(other, obstacles) {
      other.narrowest() <= result.narrowest()
    }
  }

  column = stretched(road, obstacles)
  var widest = road, north: Int = column.y.from
  while north <= road.y.from {
    // Nothing that starts further north is wider than what has been found.
    invariant column.y.from <= north and road.is_within(widest) and is_clear(widest, obstacles)
    invariant every other: Rect {
      if road.is_within(other) and is_clear(other, obstacles) and other.y.from < north {
        other.narrowest() <= widest.narrowest()
      }
    }

    // Any wider rectangle that starts at `north` holds this band.
    south = max(road.y.to, north + widest.narrowest() + 1)
    if south > column.y.to { break }
    band = Rect { ..road, y: Span { from: north, to: south } }
    (west, east) = (first_met(band, :west, obstacles), first_met(band, :east, obstacles))
    between = Span { from: west.x.to, to: east.x.from }
    if between.length() > widest.narrowest() {
      widest = stretched(Rect { ..band, x: between }, obstacles)
    } else {
      north = min(west.y.to, east.y.to)
    }
  }

  widest
}

// Stretches a rectangle as far north and south as it will go.
fn stretched(rect: Rect, obstacles: [Rect]) -> Rect {
  proved require is_clear(rect, obstacles)
  claim rect.is_within(result) and result.x == rect.x and is_clear(result, obstacles)
  claim every other: Rect {
    if rect.is_within(other) and is_clear(other, obstacles) {
      result.y.from <= other.y.from and other.y.to <= result.y.to
    }
  }

  (north, south) = (first_met(rect, :north, obstacles), first_met(rect, :south, obstacles))
  Rect { ..rect, y: Span { from: north.y.to, to: south.y.from } }
}

// Returns the nearest obstacle straight out from one side. Of two that are as near, it's the one
// that reaches further south, so that the search passes a whole row of plots in one step.
fn first_met(rect: Rect, side: Side, obstacles: [Rect]) -> Rect {
  claim obstacles.has(result) and is_ahead(result, rect, side)
  claim every it in obstacles {
    if is_ahead(it, rect, side) { gap_to(result, rect, side) <= gap_to(it, rect, side) }
  }

  obstacles.filter(it => is_ahead(it, rect, side)).min_by(it => (gap_to(it, rect, side), -it.y.to))
    else panic("the site has a wall on each side")
}

fn is_ahead(obstacle: Rect, rect: Rect, side: Side) -> Bool {
  rect.along(side).overlaps(obstacle.along(side)) and gap_to(obstacle, rect, side) >= 0
}

fn gap_to(obstacle: Rect, rect: Rect, side: Side) -> Int {
  gap = obstacle.edge(opposite(side)) - rect.edge(side)
  if side is :east | :south { gap } else { -gap }
}
