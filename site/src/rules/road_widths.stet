// How wide a road is on the ground, however many pieces it's in.
//
// A piece is measured on its roadway, which is a rectangle that holds it and is all road. That's
// one that is wide enough if there's any, and otherwise the widest that there is.
import ./cutting { Piece }
import ./geometry { Rect, Span }

pub spec fn is_wide_enough(road: Rect, pieces: [Piece], least: Int) -> Bool {
  any rect: Rect {
    road.is_within(rect) and rect.narrowest() >= least and is_all_road(rect, pieces)
  }
}

pub spec fn is_roadway(rect: Rect, road: Rect, pieces: [Piece], enough: Int) -> Bool {
  road.is_within(rect)
    and is_all_road(rect, pieces)
    and (rect.narrowest() >= enough or not is_wide_enough(road, pieces, rect.narrowest() + 1))
}

spec fn is_all_road(rect: Rect, pieces: [Piece]) -> Bool {
  every x: Int, y: Int {
    if rect.has(x, y) {
      any piece in pieces { piece.land == :used(:road) and piece.rect.has(x, y) }
    }
  }
}

// Returns each road's roadway, and its own rectangle for any other piece.
pub fn roadways_of(pieces: [Piece], site: Rect, enough: Int) -> List<Rect> {
  proved require covers_exactly(pieces, site)
  claim result.size == pieces.size
  claim every index, piece in pieces {
    if piece.land == :used(:road) { is_roadway(result[index], piece.rect, pieces, enough) }
  }

  // With the obstacles in order from north to south, each step of the search halves them.
  obstacles = pieces
    .filter(piece => not piece.is_used_as(:road))
    .map(piece => piece.rect)
    .sorted_by(rect => rect.y.middle())
  prove every rect: Rect {
    is_all_road(rect, pieces) == fits(rect, rect, site, obstacles)
  } by {
    clear_land_is_road(rect, pieces, site, obstacles)
  }

  prove every piece in pieces {
    if piece.land == :used(:road) { is_all_road(piece.rect, pieces) }
  }

  pieces.map(it => if it.is_used_as(:road) {
    widest_between(it.rect, site, obstacles, it.rect, enough)
  } else {
    it.rect
  })
}

pub spec fn covers_exactly(pieces: [Piece], site: Rect) -> Bool {
  every x: Int, y: Int {
    pieces.count(piece => piece.rect.has(x, y)) == if site.has(x, y) { 1 } else { 0 }
  }
}

// Since the pieces cover the site exactly, what's on the site and in no obstacle is road.
proof fn clear_land_is_road(rect: Rect, pieces: [Piece], site: Rect, obstacles: [Rect]) {
  require covers_exactly(pieces, site)
  require every piece in pieces { piece.land == :used(:road) or obstacles.has(piece.rect) }
  require every it in obstacles {
    any piece in pieces { piece.land != :used(:road) and piece.rect == it }
  }

  claim is_all_road(rect, pieces) == fits(rect, rect, site, obstacles)

  // Its two far corners are on the site, and a corner of any overlap would be in two pieces.
  if is_all_road(rect, pieces) {
    in_one_piece(rect.x.from, rect.y.from, pieces, site)
    in_one_piece(rect.x.to - 1, rect.y.to - 1, pieces, site)
    prove every it in obstacles { not it.overlaps(rect) } by {
      in_one_piece(max(it.x.from, rect.x.from), max(it.y.from, rect.y.from), pieces, site)
    }
  }
}

proof fn in_one_piece(x: Int, y: Int, pieces: [Piece], site: Rect) {
  require covers_exactly(pieces, site)
  claim site.has(x, y) == any piece in pieces { piece.rect.has(x, y) }
  claim every a in pieces {
    every b in pieces {
      if a.rect.has(x, y) and b.rect.has(x, y) { a == b }
    }
  }
}

// Whether a rectangle holds `inner`, is within `outer`, and is clear of every obstacle.
spec fn fits(rect: Rect, inner: Rect, outer: Rect, obstacles: [Rect]) -> Bool {
  inner.is_within(rect)
    and rect.is_within(outer)
    and every it in obstacles { not it.overlaps(rect) }
}

// Returns the widest rectangle that fits, or `best` if none is wider than that. It stops looking
// once it has one that's wide enough.
fn widest_between(inner: Rect, outer: Rect, obstacles: [Rect], best: Rect, enough: Int) -> Rect {
  proved require fits(inner, inner, outer, obstacles)
  claim result == best or fits(result, inner, outer, obstacles)
  claim result.narrowest() >= best.narrowest()
  claim every rect: Rect {
    if fits(rect, inner, outer, obstacles) { result.narrowest() >= min(rect.narrowest(), enough) }
  }

  if best.narrowest() >= enough { return best }
  bounds = room_round(inner, outer, obstacles)
  if bounds.narrowest() <= best.narrowest() { return best }
  corners = obstacles.filter(it => it.overlaps(bounds))
  if corners.is_empty() { return bounds }

  // This band is clear, and the wider the best is, the sooner each half below is given up.
  band = Rect { ..inner, x: bounds.x }
  found = if band.narrowest() > best.narrowest() { band } else { best }

  // The widest rectangle either stops short of the middle obstacle, or passes beside it.
  middle = corners[corners.size / 2]
  stopping = Rect { ..bounds, y: short_of(middle.y, bounds.y, inner.y) }
  alongside = Span {
    from: min(inner.y.from, middle.y.to - 1),
    to: max(inner.y.to, middle.y.from + 1),
  }

  passing = Rect { ..inner, y: alongside }
  widest_between(
    passing,
    bounds,
    corners,
    widest_between(inner, stopping, corners, found, enough),
    enough,
  )
}

// Moves each side of `outer` in to the nearest obstacle that's straight out from `inner`. Any that
// are left inside are off its corners.
fn room_round(inner: Rect, outer: Rect, obstacles: [Rect]) -> Rect {
  proved require fits(inner, inner, outer, obstacles)
  claim inner.is_within(result) and result.is_within(outer)
  claim every it in obstacles {
    if it.x.overlaps(inner.x) or it.y.overlaps(inner.y) { not it.overlaps(result) }
  }

  claim every rect: Rect {
    if fits(rect, inner, outer, obstacles) { rect.is_within(result) }
  }

  var x = outer.x, y = outer.y
  for it in obstacles {
    if it.y.overlaps(inner.y) { x = short_of(it.x, x, inner.x) }
    if it.x.overlaps(inner.x) { y = short_of(it.y, y, inner.y) }
  }

  Rect { x, y }
}

// The part of `room` that's on the same side of an obstacle as `inner` is.
fn short_of(obstacle: Span, room: Span, inner: Span) -> Span {
  if obstacle.to <= inner.from {
    Span { from: max(room.from, obstacle.to), to: room.to }
  } else {
    Span { from: room.from, to: min(room.to, obstacle.from) }
  }
}
