// The layout that's being worked on, and all that follows from it.
import ./rules/cutting { rects_of }
import ./rules/examples { Example }
import ./rules/outline { Part, PartId }
import ./rules/statement { statement_of }
import ./rules/survey { Parcel, survey }

pub var layout = Example.township.layout()

pub live parcels = survey(@layout)
pub live statement = statement_of(@layout, @parcels)
pub live faulty_parts = Set.of(@parcels.filter(it => not it.passes()).map(it => it.piece.part))

var selected_id: PartId = 0

// Which of the selected part's pieces was clicked, since a part may have many copies.
var picked_copy: Int? = none

pub live selected: Part = @layout.outline.find(@selected_id) else @layout.outline
pub live selected_rects = rects_of(@selected.id, @layout.outline, @layout.site())

// The index of the piece whose details show.
pub live picked: Size? = {
  indexes = indexes_of(@selected.id, @parcels)
  if indexes.size == 1 { indexes[0] } else { indexes.get(try @picked_copy) }
}

fn indexes_of(id: PartId, parcels: [Parcel]) -> List<Size> {
  var indexes = List<Size>()
  for index, parcel in parcels {
    if parcel.piece.part == id { indexes.push(index) }
  }

  indexes
}

pub fn select(id: PartId) { (@selected_id, @picked_copy) = (id, none) }

pub fn pick(index: Int) {
  parcel = @parcels.get(index) else return
  @selected_id = parcel.piece.part
  @picked_copy = @parcels[..index].count(other => other.piece.part == parcel.piece.part)
}
