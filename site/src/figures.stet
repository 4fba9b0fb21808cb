// Lengths and areas as they're written on the page.
//
// What a piece has is rounded down, so that it never seems to meet a requirement that it misses.
import ./rules/areas { square_metre }
import ./rules/geometry { Rect }
import ./rules/percents { Percent }
import ./rules/statement { Statement }

// Writes hundredths with no needless zeros, as in "9", "9.5" and "1,209.25".
fn hundredths(count: Int) -> Text {
  (whole, rest) = ((count / 100).with_commas(), count % 100)
  if rest == 0 { return whole }
  if rest % 10 == 0 { "{whole}.{rest / 10}" } else { "{whole}.{rest.zero_pad(2)}" }
}

pub fn metres(centimetres: Int) -> Text { hundredths(centimetres) }

pub fn square_metres(area: Int) -> Text { hundredths(area / 100) }

// For an area that's over a limit, so that it never seems to be within it.
pub fn square_metres_rounded_up(area: Int) -> Text { hundredths(area.ceil_div(100)) }

pub fn whole_square_metres(area: Int) -> Text { (area / square_metre).with_commas() }

pub fn percent(part: Int, whole: Int) -> Text { tenths(nearest_thousandths(part, whole)) }

fn nearest_thousandths(part: Int, whole: Int) -> Int { (part * 1000 + whole / 2) / whole }

pub fn open_space(totals: Statement) -> Text { tenths(open_thousandths(totals.open_space, totals)) }

pub fn parks(totals: Statement) -> Text { tenths(open_thousandths(totals.parks, totals)) }

// An area that a reader will compare with the open space that's required, as a part of the site.
fn open_thousandths(area: Int, totals: Statement) -> Int {
  spec is_real = totals.site > 0 and area >= 0
  claim if is_real { (result * totals.site - area * 1000).abs() < totals.site }

  // The figure reaches the required one just when the area is enough. The condition here follows
  // from what `statement_of` claims of the layout's own requirement.
  claim every required: Percent {
    if is_real
        and (area >= totals.open_space_needed) == (area * 1000 >= totals.site * required.units) {
      (result >= required.units) == (area >= totals.open_space_needed)
    }
  }

  if area >= totals.open_space_needed { return nearest_thousandths(area, totals.site) }
  area * 1000 / totals.site
}

// An area that there is and the one that's needed, in square metres.
pub fn area_and_need(area: Int, needed: Int) -> (Text, Text) {
  (has, needs) = area_and_needed_hundredths(area, needed)
  (hundredths(has), hundredths(needs))
}

fn area_and_needed_hundredths(area: Int, needed: Int) -> (Int, Int) {
  claim if area >= 0 and needed >= 0 {
    0 <= area - result.0 * 100 < 100
      and (needed - result.1 * 100).abs() < 100
      and (result.0 >= result.1) == (area >= needed)
  }

  (area / 100, if area >= needed { needed / 100 } else { needed.ceil_div(100) })
}

fn tenths(count: Int) -> Text { "{count / 10}.{count % 10}%" }

// West to east, and then north to south.
pub fn dimensions(rect: Rect) -> Text { "{metres(rect.x.length())} × {metres(rect.y.length())}" }

expect [900, 950, 905, 120925].map(metres) == ["9", "9.5", "9.05", "1,209.25"]
expect square_metres(719_999) == "71.99" and square_metres_rounded_up(500_001) == "50.01"
expect percent(994, 10_000) == "9.9%" and percent(995, 10_000) == "10.0%"

test "the area that's needed is rounded up while there's too little" {
  expect area_and_need(710_000, 710_001) == ("71", "71.01")
}
