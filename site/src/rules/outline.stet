// The outline: a tree whose branches cut their rectangles, and whose leaves say what the land is
// for.
import ./widths { Width }

pub type PartId = Int
pub type Copies = Int where 1 <= it <= 200, "Enter a whole number from 1 to 200."

pub table Use | label: Str {
  plot        | "Plot"
  road        | "Road"
  park        | "Park"
}

// A cut across leaves its parts from north to south, and one lengthwise from west to east.
pub table Direction | label: Str {
  across            | "Across"
  lengthwise        | "Lengthwise"
}

// A part with several copies stands for that many side by side, each with the whole `width`.
pub data Part {
  id: PartId,
  name: Text = "",
  width: Width = :shares(1),
  copies: Copies = 1,
  content: Content,
}

pub type Content = land(Use) | cut(Cut)
pub data Cut { direction: Direction, parts: List<Part> }
