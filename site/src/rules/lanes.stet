// Lanes: roads that are too narrow for the general width, but will do for the plots along them.
import ./cutting { Piece }
import ./geometry { Rect, shared_edge }
import ./layout { Requirements }

// Whether a piece of road would pass the width check, if it were this wide on the ground.
pub spec fn would_pass(road: Rect, width: Int, pieces: [Piece], required: Requirements) -> Bool {
  width >= required.road_width.units
    or ((any class in required.classes { width >= class.rules.road_width.units })
      and every plot in pieces {
        if plot.land == :used(:plot) and shared_edge(road, plot.rect) > 0 {
          width >= required.rules_for(plot.class).road_width.units
        }
      })
}

// Returns the least width at which a piece of road passes.
pub fn width_needed(road: Rect, pieces: [Piece], required: Requirements) -> Int {
  claim every width: Int {
    would_pass(road, width, pieces, required) == (width >= result)
  }

  claim 0 < result <= required.road_width.units

  general = required.road_width.units
  var needed = required.classes.map(class => class.rules.road_width.units).min() else general
  for plot in pieces {
    if needed >= general { break }
    if shared_edge(road, plot.rect) > 0 and plot.is_used_as(:plot) {
      needed = max(needed, required.rules_for(plot.class).road_width.units)
    }
  }

  min(needed, general)
}
