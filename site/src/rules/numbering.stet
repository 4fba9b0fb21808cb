// The numbers that pieces go by, as in Plot 1 and Road 1.
import ./cutting { Land, Piece }

pub fn numbers_by_use(pieces: [Piece]) -> List<Int> {
  claim result.size == pieces.size
  claim every index, piece in pieces {
    result[index] == 1 + pieces[..index].count(earlier => earlier.land == piece.land)
  }

  var counts = Map<Land, Int>(), numbers = List<Int>()
  for at, piece in pieces {
    invariant every land: Land {
      (counts.get(land) else 0) == pieces[..at].count(earlier => earlier.land == land)
    }

    edit count = counts.get_or_insert(piece.land, 0)
    count += 1
    numbers.push(count)
  }

  numbers
}
