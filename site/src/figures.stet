// Lengths and areas as they're written on the page.
//
// What a piece has is rounded down, so that it never seems to meet a requirement that it misses.
import ./rules/geometry { Rect }
import ./rules/layout { Percent }
import ./rules/statement { Statement }
import ./rules/survey { square_metre }

// Writes hundredths with no needless zeros, as in "9", "9.5" and "1,209.25".
fn hundredths(count: Int) -> Text {
  (whole, rest) = ((count / 100).with_commas(), count % 100)
  if rest == 0 { return whole }
  if rest % 10 == 0 { "{whole}.{rest / 10}" } else { "{whole}.{rest.zero_pad(2)}" }
}

pub fn metres(centimetres: Int) -> Text { hundredths(centimetres) }

pub fn square_metres(area: Int) -> Text { hundredths(area / 100) }

pub fn square_metres_rounded_up(area: Int) -> Text { hundredths(area.ceil_div(100)) }

pub fn whole_square_metres(area: Int) -> Text { (area / square_metre).with_commas() }

pub fn percent(part: Int, whole: Int) -> Text { tenths(nearest_thousandths(part, whole)) }

fn nearest_thousandths(part: Int, whole: Int) -> Int { (part * 1000 + whole / 2) / whole }

pub fn open_space(totals: Statement) -> Text { tenths(open_thousandths(totals)) }

fn open_thousandths(totals: Statement) -> Int {
  spec is_real = totals.site > 0 and totals.open_space >= 0
  claim if is_real {
    (result * totals.site - totals.open_space * 1000).abs() < totals.site
  }

  // The figure reaches the required one just when there's enough. `statement_of` claims the
  // condition here of the layout's own requirement.
  claim every required: Percent {
    if is_real
        and totals.has_enough_open_space()
          == (totals.open_space * 1000 >= totals.site * required.units) {
      (result >= required.units) == totals.has_enough_open_space()
    }
  }

  if totals.has_enough_open_space() { return nearest_thousandths(totals.open_space, totals.site) }
  totals.open_space * 1000 / totals.site
}

fn tenths(count: Int) -> Text { "{count / 10}.{count % 10}%" }

// West to east, and then north to south.
pub fn dimensions(rect: Rect) -> Text { "{metres(rect.x.length())} × {metres(rect.y.length())}" }

expect [900, 950, 905, 120925].map(metres) == ["9", "9.5", "9.05", "1,209.25"]
expect square_metres(719_999) == "71.99" and square_metres_rounded_up(710_001) == "71.01"
expect percent(994, 10_000) == "9.9%" and percent(995, 10_000) == "10.0%"
