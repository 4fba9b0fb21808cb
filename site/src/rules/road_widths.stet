// How wide a road is on the ground, however many pieces it's in.
import ./cutting { Piece }
import ./geometry { Rect }

pub spec fn is_wide_enough(road: Rect, pieces: [Piece], least: Int) -> Bool {
  any rect: Rect {
    road.is_within(rect) and rect.narrowest() >= least and is_all_road(rect, pieces)
  }
}

spec fn is_all_road(rect: Rect, pieces: [Piece]) -> Bool {
  every x: Int, y: Int {
    if rect.has(x, y) {
      any piece in pieces { piece.land == :used(:road) and piece.rect.has(x, y) }
    }
  }
}
