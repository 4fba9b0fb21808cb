// The survey is compared with a slow model, which works from a map of the square centimetres of a
// tiny site, and shares none of the survey's geometry.
import ./cutting { Piece }
import ./drawn { tiny_layout }
import ./geometry { Rect }
import ./layout { Layout }
import ./survey { survey }

// `cells` has the index of the piece that each square centimetre is in.
data Ground { layout: Layout, pieces: List<Piece>, cells: Map<(Int, Int), Int> }

fn ground_of(layout: Layout) -> Ground {
  pieces = cutting.pieces(layout.outline, layout.site())
  var cells = Map<(Int, Int), Int>()
  for index, piece in pieces {
    for x in piece.rect.x.from..piece.rect.x.to {
      for y in piece.rect.y.from..piece.rect.y.to { cells[(x, y)] = index }
    }
  }

  Ground { layout, pieces, cells }
}

fn Ground.is_road(self, index: Int?) -> Bool {
  index is some(at) and @pieces[at].land == :used(:road)
}

fn Ground.is_all_road(self, west: Int, east: Int, north: Int, south: Int) -> Bool {
  for x in west..east {
    for y in north..south {
      if not @is_road(@cells.get((x, y))) { return false }
    }
  }

  true
}

// Tries every rectangle that the piece lies within.
fn Ground.width_of(self, road: Rect) -> Int {
  var widest = 0
  for west in 0..=road.x.from {
    for east in road.x.to..=@layout.width.units {
      for north in 0..=road.y.from {
        for south in road.y.to..=@layout.length.units {
          width = min(east - west, south - north)
          if width > widest and @is_all_road(west, east, north, south) { widest = width }
        }
      }
    }
  }

  widest
}

test "a road is too narrow just when no wide rectangle of road holds it" (seed: Int) {
  layout = tiny_layout(seed)
  ground = ground_of(layout)
  for road in survey(layout).filter(parcel => parcel.piece.land == :used(:road)) {
    width = ground.width_of(road.piece.rect)
    expect road.width() == width
    expect road.faults.has(:too_narrow) == (width < layout.requirements.road_width.units)
  }
}
