test "shares split what the fixed widths leave" {
  expect divide(3900, [:shares(1), :fixed(9), :shares(2)], 1) == some([1000, 900, 2000])
}

test "centimetres that don't divide evenly are still given out" {
  expect divide(1000, [:shares(1), :shares(1), :shares(1)], 1) == some([333, 333, 334])
}

test "fixed widths may fill the room or leave some over, but not exceed it" {
  expect divide(1800, [:fixed(9), :fixed(9)], 1) == some([900, 900])
  expect divide(2000, [:fixed(9), :fixed(9)], 1) == some([900, 900])
  expect divide(1799, [:fixed(9), :fixed(9)], 1) is none
}

test "a share with nothing left for it doesn't fit" {
  expect divide(900, [:fixed(9), :shares(1)], 1) is none
  expect divide(901, [:fixed(9), :shares(1)], 1) == some([900, 1])
}

test "steps are dealt out as centimetres are" {
  row = List.filled(7, Width.shares(1))
  expect divide(5000, row, 1) == some([714, 714, 714, 715, 714, 714, 715])
  expect divide(5000, row, 10) == some([710, 710, 720, 710, 720, 710, 720])
  expect divide(5000, row, 50) == some([700, 700, 700, 750, 700, 700, 750])
}

test "a fixed width isn't rounded, and is left out of the running total" {
  row = [Width.fixed(6.37), Width.shares(1), Width.shares(2), Width.fixed(6.63)]
  expect divide(5000, row, 25) == some([637, 1225, 2475, 663])
  expect divide(5000, row.reversed(), 25) == some([663, 2450, 1250, 637])
}

test "each part needs a step, however many shares it has and wherever it stands" {
  row = each([Width.shares(60), Width.shares(40)], [Width.shares(2), Width.shares(3)])
  expect room_needed(row, 50) == 125 and divide(124, row, 50) is none
  expect divide(125, row, 50) == some([50, 75])
}

// A plain division into centimetres, which knows nothing of steps.
fn in_centimetres(room: Int, widths: [Width]) -> List<Int>? {
  remainder = room - widths.sum(width => width.fixed_cm())
  total_shares = widths.sum(width => width.share_count())
  if total_shares > remainder { return none }
  var sizes = List<Int>(), carry = 0
  for width in widths {
    match width {
      :fixed(length) => sizes.push(length.units)
      :shares(count) => {
        due = remainder * count + carry
        sizes.push(due / total_shares)
        carry = due % total_shares
      }
    }
  }

  sizes
}

// A division by the rule's own words: the running totals first, and then the odd centimetres.
fn by_totals(room: Int, widths: [Width], step: Step) -> List<Int> {
  remainder = room - widths.sum(width => width.fixed_cm())
  all = widths.sum(width => width.share_count())
  totals = List.filled_by(widths.size + 1, end => {
    exact = remainder * widths[..end].sum(width => width.share_count()) / max(all, 1)
    exact - exact % step
  })

  var sizes = List.filled_by(widths.size, at => widths[at].fixed_cm() + totals[at + 1] - totals[at])
  if widths.find_last_where(width => width is :shares(_)) is some(last) {
    sizes[last] += remainder % step
  }

  sizes
}

type Spare = Int where -300 <= it <= 20_000

test "at 1 cm, a length is simply divided into centimetres" (widths: List<Width>, spare: Spare) {
  least = widths.sum(width => width.fixed_cm() + width.share_count())
  expect room_needed(widths, 1) == least
  expect divide(least + spare, widths, 1) == in_centimetres(least + spare, widths)
}

test "each share is the difference of two rounded totals, and the last has the odd centimetres" (
  widths: List<Width>,
  spare: Spare,
  step: Step,
) {
  room = room_needed(widths, step) + spare
  expect divide(room, widths, step)
    == if spare < 0 { none } else { some(by_totals(room, widths, step)) }
}
