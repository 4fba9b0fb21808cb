// Dividing one length among the parts of a cut.
import json { Json }
import ./lengths { Length }

pub type Shares = Int where 1 <= it <= 99

// The setting-out step, in centimetres. Each share but a cut's last is a whole number of them.
pub type Step = Int where it is 1 | 5 | 10 | 25 | 50
pub const steps: List<Step> = [1, 5, 10, 25, 50]

// A part has a fixed width, or has shares of what the fixed widths leave.
pub type Width = fixed(Length) | shares(Shares)
pub Width is Json

pub fn Width.fixed_cm(self) -> Int {
  if self is :fixed(length) { length.units } else { 0 }
}

pub fn Width.share_count(self) -> Int {
  if self is :shares(count) { count } else { 0 }
}

// The least room that these widths fit in. A share has to be worth at least a centimetre, and the
// part that has the fewest has to be worth at least a step.
pub fn room_needed(widths: [Width], step: Step) -> Int {
  claim every room: Int { fits(room, widths, step) == (room >= result) }

  fixed = widths.sum(width => width.fixed_cm())
  total_shares = widths.sum(width => width.share_count())
  fewest =
    widths.map(width => width.share_count()).filter(count => count > 0).min() else return fixed
  prove any width in widths { width is :shares(count) and count == fewest }
  prove every room: Int {
    if fits(room, widths, step) { (room - fixed) * fewest >= step * total_shares }
  }

  fixed + max(total_shares, (step * total_shares).ceil_div(fewest))
}

// Returns each part's width in centimetres, or none if they don't fit. Room is left over only if
// no part has shares.
pub fn divide(room: Int, widths: [Width], step: Step) -> List<Int>? {
  spec all_fixed = widths.sum(width => width.fixed_cm())
  spec all_shares = widths.sum(width => width.share_count())
  claim (result is none) == not fits(room, widths, step)
  claim if step == 1 { (result is none) == (all_fixed + all_shares > room) }
  claim if result is some(sizes) {
    sizes.size == widths.size
      and sizes.sum() == (if all_shares > 0 { room } else { all_fixed })
      and every i, width in widths { is_due(sizes[i], width, room - all_fixed, all_shares, step) }
  }

  // Each share but the last is whole steps.
  claim if result is some(sizes) {
    every i, width in widths {
      if width is :shares(_) and has_shares_from(i + 1, widths) { sizes[i] % step == 0 }
    }
  }

  // Until the last share, those so far add up to their exact total, rounded down to whole steps.
  claim if result is some(sizes) {
    every end in 0..=widths.size {
      if has_shares_from(end, widths) {
        is_rounded_total(sizes[..end].sum(), widths[..end], room - all_fixed, all_shares, step)
      }
    }
  }

  if room_needed(widths, step) > room { return none }
  remainder = room - widths.sum(width => width.fixed_cm())
  total_shares = widths.sum(width => width.share_count())

  prove fits(room, widths, step)

  // What rounding takes from one part is carried to the next, so that no step is lost.
  var sizes = List<Int>(), carry = 0, shares_left = total_shares
  for at, width in widths {
    spec fixed_so_far = widths[..at].sum(done => done.fixed_cm())
    spec shares_so_far = widths[..at].sum(done => done.share_count())

    invariant sizes.size == at and 0 <= carry < max(total_shares * step, 1)
    invariant if total_shares == 0 { sizes.sum() == fixed_so_far }
    invariant (sizes.sum() - fixed_so_far) * total_shares + carry == remainder * shares_so_far
    invariant every i in 0..at { is_due(sizes[i], widths[i], remainder, total_shares, step) }

    invariant shares_left == total_shares - shares_so_far
    invariant if shares_left == 0 { carry == 0 }
    invariant every i in 0..at {
      if widths[i] is :shares(_) and has_shares_from(i + 1, widths) { sizes[i] % step == 0 }
    }

    invariant every end in 0..=at {
      if has_shares_from(end, widths) {
        is_rounded_total(sizes[..end].sum(), widths[..end], remainder, total_shares, step)
      }
    }

    match width {
      :fixed(length) => sizes.push(length.units)
      :shares(count) => {
        due = remainder * count + carry
        shares_left -= count

        // The last share takes the odd centimetres too.
        unit = if shares_left == 0 { 1 } else { step }
        sizes.push(due / (total_shares * unit) * unit)
        carry = due % (total_shares * unit)
      }
    }
  }

  sizes
}

// The fixed widths leave a centimetre for each share, and no share's exact width is below a step.
pub spec fn fits(room: Int, widths: [Width], step: Step) -> Bool {
  remainder = room - widths.sum(width => width.fixed_cm())
  all_shares = widths.sum(width => width.share_count())
  remainder >= all_shares and every width in widths {
    if width is :shares(count) { remainder * count >= step * all_shares }
  }
}

// Whether the parts before `start` have only some of the shares.
spec fn has_shares_from(start: Int, widths: [Width]) -> Bool {
  0 <= start <= widths.size
    and widths[..start].sum(width => width.share_count()) < widths.sum(width => width.share_count())
}

// Whether `total` is these fixed widths, and the most whole steps that these shares are worth.
spec fn is_rounded_total(
  total: Int,
  widths: [Width],
  remainder: Int,
  all_shares: Int,
  step: Step,
) -> Bool {
  dealt = total - widths.sum(width => width.fixed_cm())
  shares = widths.sum(width => width.share_count())
  dealt % step == 0 and dealt * all_shares <= remainder * shares < (dealt + step) * all_shares
}

// A fixed width is met exactly. A share is less than one step from its exact width.
spec fn is_due(size: Int, width: Width, remainder: Int, all_shares: Int, step: Step) -> Bool {
  size > 0 and match width {
    :fixed(length) => size == length.units
    :shares(count) => (size * all_shares - remainder * count).abs() < all_shares * step
  }
}
