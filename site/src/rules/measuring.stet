// Making a parcel of each piece, once the roads are known.
import ./access { access_of, from_the_same_roads, is_its_access }
import ./buildings { has_its_building, is_built_within_a_plot, keeps_back, margins_of }
import ./classes { ClassId, max_classes }
import ./cutting { Piece }
import ./faults { faults_of, has_its_faults, is_judged_fairly }
import ./geometry { shared_edge }
import ./numbering { numbers_by_use }
import ./parcel { Parcel }
import ./parks
import ./requirements { Requirements }
import ./road_facts { RoadFacts }
import ./surroundings { Surroundings, connected_roads, same_roads, usable_roads }

// `survey` says what these claims mean.
pub fn parcels_of(pieces: [Piece], all_facts: [RoadFacts], required: Requirements) -> List<Parcel> {
  proved require all_facts.size == pieces.size
  proved require every piece in pieces { piece.class is none or piece.land == :used(:plot) }
  spec every_road = pieces.filter(piece => piece.land == :used(:road)).map(piece => piece.rect)
  claim result.map(parcel => parcel.piece) == pieces
  claim every index, parcel in result { parcel.road_facts == all_facts[index] }
  claim every index, parcel in result {
    parcel.number == 1 + result[..index].count(earlier => earlier.piece.land == parcel.piece.land)
  }

  claim every parcel in result {
    rules = required.rules_for(parcel.piece.class)
    is_its_access(parcel.access, parcel.piece.rect, usable_roads(result, rules), rules.frontage)
      and is_its_access(
        parcel.access_if_widened,
        parcel.piece.rect,
        connected_roads(result),
        rules.frontage,
      )
  }

  claim every index, parcel in result {
    parks.counts(index, pieces, result.map(is_park_with_access), required.park_width)
      == (parcel.piece.land == :used(:park) and parcel.passes())
  }

  claim every parcel in result {
    parcel.adjoins_open_space
      == (parcel.piece.land == :used(:park) and any other in result {
        other.piece.land == :used(:park)
          and other.passes()
          and shared_edge(other.piece.rect, parcel.piece.rect) >= required.park_width.units
      })
  }

  claim every parcel in result {
    has_its_building(parcel, margins_of(parcel, required), every_road)
  }

  claim every parcel in result {
    every road in every_road { keeps_back(parcel, road, margins_of(parcel, required)) }
  }

  claim every parcel in result { is_built_within_a_plot(parcel) }
  claim every parcel in result {
    is_judged_fairly(parcel, required) and has_its_faults(parcel, required)
  }

  // The margins are kept from these, and not just from those that are connected.
  roads = pieces.filter(piece => piece.is_used_as(:road)).map(piece => piece.rect)
  prove roads == every_road

  // General's are first, and then each class's are at its id.
  surroundings = List.filled_by(
    max_classes + 1,
    id => Surroundings(pieces, all_facts, roads, required.rules_for(ClassId.of(id))),
  )
  general = surroundings[0]
  has_access = pieces.map(
    it => it.is_used_as(:park)
      and access_of(it.rect, general.usable, general.rules.frontage) is :enough(_)
  )
  adjoins = parks.adjoining(pieces, has_access, required.park_width)
  numbers = numbers_by_use(pieces)
  parcels = List.filled_by(pieces.size, at => {
    around = surroundings[pieces[at].class else 0]
    measure(pieces[at], numbers[at], all_facts[at], adjoins[at], around, required)
  })

  prove every index, parcel in parcels {
    parcel.piece == pieces[index] and parcel.road_facts == all_facts[index]
  }

  prove every parcel in parcels {
    rules = required.rules_for(parcel.piece.class)
    is_its_access(parcel.access, parcel.piece.rect, usable_roads(parcels, rules), rules.frontage)
      and is_its_access(
        parcel.access_if_widened,
        parcel.piece.rect,
        connected_roads(parcels),
        rules.frontage,
      )
  } by {
    spec around = surroundings[parcel.piece.class else 0]
    spec rect = parcel.piece.rect
    same_roads(around, pieces, all_facts, parcels)
    from_the_same_roads(
      rect,
      around.usable,
      usable_roads(parcels, around.rules),
      around.rules.frontage,
    )
    from_the_same_roads(rect, around.connected, connected_roads(parcels), around.rules.frontage)
  }

  prove has_access == parcels.map(is_park_with_access)

  parcels
}

fn measure(
  piece: Piece,
  number: Int,
  facts: RoadFacts,
  adjoins_open_space: Bool,
  around: Surroundings,
  required: Requirements,
) -> Parcel {
  proved require around.rules == required.rules_for(piece.class)
  claim result.piece == piece and result.number == number and result.road_facts == facts
  claim result.adjoins_open_space == adjoins_open_space
  claim result.access == access_of(piece.rect, around.usable, around.rules.frontage)
  claim result.access_if_widened == access_of(piece.rect, around.connected, around.rules.frontage)
  claim is_judged_fairly(result, required) and has_its_faults(result, required)
  claim is_built_within_a_plot(result)
  claim has_its_building(result, around.rules.margins, around.roads)
  claim every road in around.roads { keeps_back(result, road, around.rules.margins) }

  rules = around.rules
  access = access_of(piece.rect, around.usable, rules.frontage)
  access_if_widened = if around.are_all_usable {
    access
  } else {
    access_of(piece.rect, around.connected, rules.frontage)
  }

  building = if piece.is_used_as(:plot) and access is :enough(front) {
    rules.margins.leave(piece.rect, front.side, around.roads)
  } else {
    none
  }

  var parcel = Parcel {
    piece,
    number,
    road_facts: facts,
    access,
    access_if_widened,
    adjoins_open_space,
    building,
    faults: [],
  }

  parcel.faults = faults_of(parcel, rules, required)
  parcel
}

pub spec fn is_park_with_access(parcel: Parcel) -> Bool {
  parcel.piece.land == :used(:park) and parcel.access is :enough(_)
}
