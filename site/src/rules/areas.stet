// Areas are worked out in square centimetres, and shown in square metres.

pub const square_metre = 10_000
