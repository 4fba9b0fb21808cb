// Surveying a layout, and all that's proved of the answer.
import ./access { is_its_access }
import ./buildings { has_its_building, is_built_within_a_plot, keeps_back, margins_of }
import ./classes { ClassId }
import ./cutting { Piece, has_class_in }
import ./faults { has_its_faults, is_judged_fairly }
import ./geometry { shared_edge }
import ./lanes { can_avoid, would_pass }
import ./layout { Layout }
import ./measuring { is_park_with_access, parcels_of }
import ./parcel { Parcel }
import ./parks
import ./road_facts { is_measured, lanes_among, road_facts_of }
import ./road_widths { is_roadway, is_wide_enough }
import ./roads { Route, avoids, is_route }
import ./surroundings { connected_roads, is_usable, usable_roads }

pub fn survey(layout: Layout) -> List<Parcel> {
  spec all = cutting.pieces(layout.outline, layout.site(), layout.requirements.step_cm)
  spec junction = layout.requirements.junction
  spec road_width = layout.requirements.road_width.units
  spec every_road = all.filter(piece => piece.land == :used(:road)).map(piece => piece.rect)

  // The parcels are the outline's pieces, so they cover the site exactly.
  claim result.map(parcel => parcel.piece) == all
  claim every x: Int, y: Int {
    result.count(parcel => parcel.piece.rect.has(x, y))
      == if layout.site().has(x, y) { 1 } else { 0 }
  }

  claim result.sum(parcel => parcel.piece.rect.area()) == layout.site().area()

  // Only a plot has a class, and it's one of the layout's.
  claim every parcel in result { has_class_in(layout.requirements.class_ids(), parcel.piece) }

  // The pieces of each use are numbered from 1, in the outline's order.
  claim every index, parcel in result {
    parcel.number == 1 + result[..index].count(earlier => earlier.piece.land == parcel.piece.land)
  }

  // A parcel has a route just when it's a road that can be reached from the entrance.
  claim every index, parcel in result {
    if parcel.road_facts.route is some(route) {
      is_route(route, all, layout.gate(), junction) and route[route.size - 1] == index
    }
  }

  claim every route: Route {
    if is_route(route, all, layout.gate(), junction) {
      result[route[route.size - 1]].road_facts.route is not none
    }
  }

  claim every parcel in result {
    if parcel.piece.land == :used(:road) {
      is_roadway(parcel.road_facts.roadway, parcel.piece.rect, all, road_width)
    }
  }

  // A road is told the least width at which it would pass.
  claim every parcel in result {
    if parcel.piece.land == :used(:road) {
      every width: Int {
        would_pass(parcel.piece.rect, width, all, layout.requirements)
          == (width >= parcel.road_facts.width_needed)
      }
    }
  }

  // It fails for its width just when no rectangle that's all road and that wide holds it.
  claim every parcel in result {
    if parcel.piece.land == :used(:road) {
      parcel.faults.has(:too_narrow)
        == not is_wide_enough(parcel.piece.rect, all, parcel.road_facts.width_needed)
    }
  }

  // A lane is a road that passes that check, though it doesn't have the general width.
  claim every parcel in result {
    parcel.is_lane(layout.requirements)
      == (parcel.piece.land == :used(:road)
        and not parcel.faults.has(:too_narrow)
        and not is_wide_enough(parcel.piece.rect, all, road_width))
  }

  // A road is reached by a lane just when it's connected, and no route to it avoids them all.
  claim every index, parcel in result {
    parcel.road_facts.is_reached_by_lane
      == (parcel.road_facts.route is not none
        and not can_avoid(
          result.map(it => it.is_lane(layout.requirements)),
          index,
          all,
          layout.gate(),
          junction,
        ))
  }

  // No road is blamed on a lane where there's none.
  claim if result.any(it => it.road_facts.is_reached_by_lane) {
    result.any(it => it.is_lane(layout.requirements))
  } by {
    spec are_lanes = result.map(it => it.is_lane(layout.requirements))
    prove every index, parcel in result {
      if parcel.road_facts.route is some(route) and not are_lanes.has(true) {
        avoids(route, are_lanes) and can_avoid(are_lanes, index, all, layout.gate(), junction)
      }
    }
  }

  // No plot is left beside a lane that's too narrow for it.
  claim every lane in result {
    every plot in all {
      if lane.is_lane(layout.requirements)
          and plot.land == :used(:plot)
          and shared_edge(lane.piece.rect, plot.rect) > 0 {
        lane.width() >= layout.requirements.rules_for(plot.class).road_width.units
      }
    }
  }

  // No plot passes without its class's frontage on roads that are connected, pass the width check
  // and are wide enough for it.
  claim every parcel in result {
    if parcel.piece.land == :used(:plot) and parcel.passes() {
      rules = layout.requirements.rules_for(parcel.piece.class)
      parcel.access is :enough(front)
        and front.span.length() >= rules.frontage.units
        and every at in front.span.from..front.span.to {
          any road in result {
            road.road_facts.route is not none
              and not road.faults.has(:too_narrow)
              and is_wide_enough(road.piece.rect, all, rules.road_width.units)
              and parcel.piece.rect.steps_into(road.piece.rect, front.side, at)
          }
        }
    }
  }

  // A parcel has access just when enough of one side is on such roads, which are the usable ones.
  // What it would have but for their widths is found in the same way, from all that are connected.
  claim every parcel in result {
    rules = layout.requirements.rules_for(parcel.piece.class)
    is_its_access(parcel.access, parcel.piece.rect, usable_roads(result, rules), rules.frontage)
  }

  claim every parcel in result {
    rules = layout.requirements.rules_for(parcel.piece.class)
    is_its_access(
      parcel.access_if_widened,
      parcel.piece.rect,
      connected_roads(result),
      rules.frontage,
    )
  }

  // A park passes just when a chain of parks leads to it from one that has access.
  claim every index, parcel in result {
    if parcel.piece.land == :used(:park) {
      parcel.passes()
        == parks.counts(index, all, result.map(is_park_with_access), layout.requirements.park_width)
    }
  }

  claim every parcel in result {
    parcel.adjoins_open_space
      == (parcel.piece.land == :used(:park) and any other in result {
        other.piece.land == :used(:park)
          and other.passes()
          and shared_edge(other.piece.rect, parcel.piece.rect)
            >= layout.requirements.park_width.units
      })
  }

  // A plot with access may build on all that its margins leave, counting every road whether it's
  // connected or not. Nothing else may be built on.
  claim every parcel in result {
    has_its_building(parcel, margins_of(parcel, layout.requirements), every_road)
  }

  // Nothing is built outside its plot, or within the front margin of a road beside it.
  claim every parcel in result {
    every road in all {
      if road.land == :used(:road) {
        keeps_back(parcel, road.rect, margins_of(parcel, layout.requirements))
      }
    }
  }

  claim every parcel in result { is_built_within_a_plot(parcel) }

  // A piece passes just when it should, and if it doesn't, its faults say just why.
  claim every parcel in result { is_judged_fairly(parcel, layout.requirements) }
  claim every parcel in result { has_its_faults(parcel, layout.requirements) }

  pieces = layout.pieces()
  all_facts = road_facts_of(pieces, layout.site(), layout.gate(), layout.requirements)
  prove every piece in pieces { has_class_in(layout.requirements.class_ids(), piece) }
  parcels = parcels_of(pieces, all_facts, layout.requirements)
  prove every x: Int, y: Int {
    parcels.count(parcel => parcel.piece.rect.has(x, y))
      == pieces.count(piece => piece.rect.has(x, y))
  } by {
    same_cover(x, y, parcels, pieces)
  }

  prove parcels.map(it => it.is_lane(layout.requirements))
    == lanes_among(pieces, all_facts, layout.requirements)
  prove every parcel in parcels {
    if parcel.piece.land == :used(:road) {
      is_measured(parcel.road_facts, parcel.piece.rect, all, layout.requirements)
    }
  }

  prove every lane in parcels {
    if lane.is_lane(layout.requirements) {
      would_pass(lane.piece.rect, lane.width(), all, layout.requirements)
    }
  }

  prove every road in parcels {
    every class: ClassId? {
      rules = layout.requirements.rules_for(class)
      if is_usable(road.road_facts, rules) {
        not road.faults.has(:too_narrow)
          and is_wide_enough(road.piece.rect, all, rules.road_width.units)
      }
    }
  }

  prove every class: ClassId? {
    rules = layout.requirements.rules_for(class)
    every rect in usable_roads(parcels, rules) {
      any road in parcels {
        road.piece.rect == rect and is_usable(road.road_facts, rules)
      }
    }
  }

  prove every road in all {
    if road.land == :used(:road) { every_road.has(road.rect) }
  }

  parcels
}

proof fn same_cover(x: Int, y: Int, parcels: [Parcel], pieces: [Piece]) {
  require parcels.map(parcel => parcel.piece) == pieces
  claim parcels.count(parcel => parcel.piece.rect.has(x, y))
    == pieces.count(piece => piece.rect.has(x, y))
}
