// The outline: a tree whose branches cut their rectangles, and whose leaves say what the land is
// for.
import ./widths { Width }

pub type PartId = Int
pub type Copies = Int where 1 <= it <= 200, "Enter a whole number from 1 to 200."

pub table Use | label: Str {
  plot        | "Plot"
  road        | "Road"
  park        | "Park"
}

// A cut across leaves its parts from north to south, and one lengthwise from west to east.
pub table Direction | label: Str {
  across            | "Across"
  lengthwise        | "Lengthwise"
}

// A part with several copies stands for that many side by side, each with the whole `width`.
pub data Part {
  id: PartId,
  name: Text = "",
  width: Width = :shares(1),
  copies: Copies = 1,
  content: Content,
}

pub type Content = land(Use) | cut(Cut)
pub data Cut { direction: Direction, parts: List<Part> }

pub fn Part.children(self) -> [Part] {
  if @content is :cut(cut) { cut.parts } else { [] }
}

// Gives this part and all that it holds new ids, counting up from `next`.
pub fn Part.number_from(edit self, edit next: PartId) {
  @id = next
  next += 1
  if edit @content is :cut(cut) {
    for edit part in cut.parts { part.number_from(edit next) }
  }
}

pub fn numbered(take outline: Part) -> Part {
  var next = 1
  outline.number_from(edit next)
  outline
}

pub fn Part.find(self, id: PartId) -> read Part? {
  if @id == id { return self }
  for child in @children() {
    if child.find(id) is some(found) { return found }
  }

  none
}
