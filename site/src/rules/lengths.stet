// Lengths as a planner enters them. They're exact, and `.units` gives one in centimetres.

pub type Metres = Decimal(2)
pub type Length = Metres where 0.01 <= it <= 2000
pub type Distance = Metres where 0 <= it <= 2000
