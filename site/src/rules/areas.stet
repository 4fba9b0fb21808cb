// Areas are worked out in square centimetres, but are entered and shown in square metres.

pub const square_metre = 10_000

pub type SquareMetres = Int where 0 <= it <= 100_000
