// Which parks count as open space.
import ./chains { Chain }
import ./cutting { Piece }
import ./geometry { Rect, shared_edge }
import ./lengths { Length }

// What it means for a park to count: it ends a chain of parks that are each wide enough. The first
// has access, and each of the others shares an edge of at least `least` with the one before it.
pub spec fn is_park_chain(
  chain: [Size],
  pieces: [Piece],
  has_access: [Bool],
  least: Length,
) -> Bool {
  chain.size > 0
    and (every index in chain {
      index < pieces.size
        and pieces[index].land == :used(:park)
        and pieces[index].rect.narrowest() >= least.units
    })
    and has_access[chain[0]]
    and every step in 1..chain.size {
      shared_edge(pieces[chain[step - 1]].rect, pieces[chain[step]].rect) >= least.units
    }
}

pub spec fn counts(index: Int, pieces: [Piece], has_access: [Bool], least: Length) -> Bool {
  any chain: Chain {
    is_park_chain(chain, pieces, has_access, least) and chain[chain.size - 1] == index
  }
}

// Says of each piece whether it's a park that shares enough edge with one that counts, and so needs
// no frontage of its own.
pub fn adjoining(pieces: [Piece], has_access: [Bool], least: Length) -> List<Bool> {
  proved require has_access.size == pieces.size
  claim result.size == pieces.size
  claim every index, piece in pieces {
    result[index]
      == (piece.land == :used(:park) and any at, other in pieces {
        counts(at, pieces, has_access, least) and shared_edge(other.rect, piece.rect) >= least.units
      })
  }

  claim every index, piece in pieces {
    counts(index, pieces, has_access, least)
      == (is_wide_park(piece, least) and (has_access[index] or result[index]))
  }

  found = trace(pieces, has_access, least)
  open = rects_found(pieces, found)
  pieces.map(
    piece => piece.is_used_as(:park)
      and open.any(park => shared_edge(park, piece.rect) >= least.units)
  )
}

fn is_wide_park(piece: Piece, least: Length) -> Bool {
  piece.is_used_as(:park) and piece.rect.narrowest() >= least.units
}

fn rects_found(pieces: [Piece], found: [Chain?]) -> List<Rect> {
  proved require found.size == pieces.size
  claim every index, piece in pieces { found[index] is none or result.has(piece.rect) }
  claim every rect in result {
    any index, piece in pieces { piece.rect == rect and found[index] is not none }
  }

  var rects = List<Rect>()
  for index, piece in pieces {
    if found[index] is not none { rects.push(piece.rect) }
  }

  rects
}

// Returns a chain to each park that counts, and none for every other piece.
fn trace(pieces: [Piece], has_access: [Bool], least: Length) -> List<Chain?> {
  proved require has_access.size == pieces.size
  claim result.size == pieces.size
  claim every index, found in result {
    if found is some(chain) {
      is_park_chain(chain, pieces, has_access, least) and chain[chain.size - 1] == index
    }
  }

  claim every chain: Chain {
    if is_park_chain(chain, pieces, has_access, least) {
      every index in chain { result[index] is not none }
    }
  }

  claim every index, piece in pieces {
    (result[index] is not none)
      == (is_wide_park(piece, least)
        and (has_access[index] or any at, other in pieces {
          result[at] is not none and shared_edge(other.rect, piece.rect) >= least.units
        }))
  } by {
    if result[index] is some(chain) and chain.size > 1 {
      prove result[chain[chain.size - 2]] is not none
    }
  }

  is_wide = pieces.map(piece => is_wide_park(piece, least))
  chains.search(
    pieces.size,
    index => is_wide[index] and has_access[index],
    (from, into) => is_wide[into]
      and shared_edge(pieces[from].rect, pieces[into].rect) >= least.units,
  )
}
