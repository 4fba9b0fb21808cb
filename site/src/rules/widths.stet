// Dividing one length among the parts of a cut.
import json { Json }
import ./lengths { Length }

pub type Shares = Int where 1 <= it <= 99

// A part has a fixed width, or has shares of what the fixed widths leave.
pub type Width = fixed(Length) | shares(Shares)
pub Width is Json

pub fn Width.fixed_cm(self) -> Int {
  if self is :fixed(length) { length.units } else { 0 }
}

pub fn Width.share_count(self) -> Int {
  if self is :shares(count) { count } else { 0 }
}

// The least room that these widths fit in. A share has to be worth at least a centimetre.
pub fn room_needed(widths: [Width]) -> Int {
  widths.sum(width => width.fixed_cm()) + widths.sum(width => width.share_count())
}

// Returns each part's width in centimetres, or none if they don't fit. If no part has shares, some
// of the room may be left over.
pub fn divide(room: Int, widths: [Width]) -> List<Int>? {
  spec all_fixed = widths.sum(width => width.fixed_cm())
  spec all_shares = widths.sum(width => width.share_count())
  claim (result is none) == (all_fixed + all_shares > room)
  claim if result is some(sizes) {
    sizes.size == widths.size
      and sizes.sum() == (if all_shares > 0 { room } else { all_fixed })
      and every i, width in widths { is_due(sizes[i], width, room - all_fixed, all_shares) }
  }

  if room_needed(widths) > room { return none }
  remainder = room - widths.sum(width => width.fixed_cm())
  total_shares = widths.sum(width => width.share_count())

  // What rounding takes from one part is carried to the next, so that no centimetre is lost.
  var sizes = List<Int>(), carry = 0
  for at, width in widths {
    spec fixed_so_far = widths[..at].sum(done => done.fixed_cm())
    spec shares_so_far = widths[..at].sum(done => done.share_count())

    invariant sizes.size == at and 0 <= carry < max(total_shares, 1)
    invariant if total_shares == 0 { sizes.sum() == fixed_so_far }
    invariant (sizes.sum() - fixed_so_far) * total_shares + carry == remainder * shares_so_far
    invariant every i in 0..at { is_due(sizes[i], widths[i], remainder, total_shares) }

    match width {
      :fixed(length) => sizes.push(length.units)
      :shares(count) => {
        due = remainder * count + carry
        sizes.push(due / total_shares)
        carry = due % total_shares
      }
    }
  }

  sizes
}

// A fixed width is met exactly, and a share of the remainder to within a centimetre.
spec fn is_due(size: Int, width: Width, remainder: Int, all_shares: Int) -> Bool {
  size > 0 and match width {
    :fixed(length) => size == length.units
    :shares(count) => (size * all_shares - remainder * count).abs() < all_shares
  }
}
