// Percentages as a planner enters them. They're exact, and `.units` gives one in tenths.

pub type Tenths = Decimal(1)
pub type Percent = Tenths where 0 <= it <= 100

// It's rounded up.
pub fn percent_of(whole: Int, percent: Percent) -> Int { (whole * percent.units).ceil_div(1000) }
