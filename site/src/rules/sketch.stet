// Short ways to write an outline in code. Every id is 0 until the outline is numbered.
import ./classes { ClassId }
import ./outline { Copies, Cut, Part }
import ./widths { Width }

pub fn plot(
  width: Width = :shares(1),
  copies: Copies = 1,
  name: Str = "",
  class: ClassId? = none,
) -> Part {
  Part { id: 0, name, width, copies, content: :land(:plot), class }
}

pub fn road(width: Width = :shares(1), name: Str = "") -> Part {
  Part { id: 0, name, width, content: :land(:road) }
}

pub fn park(width: Width = :shares(1), name: Str = "") -> Part {
  Part { id: 0, name, width, content: :land(:park) }
}

pub fn across(
  parts: [Part],
  width: Width = :shares(1),
  copies: Copies = 1,
  name: Str = "",
) -> Part {
  Part { id: 0, name, width, copies, content: :cut(Cut { direction: :across, parts }) }
}

pub fn lengthwise(
  parts: [Part],
  width: Width = :shares(1),
  copies: Copies = 1,
  name: Str = "",
) -> Part {
  Part { id: 0, name, width, copies, content: :cut(Cut { direction: :lengthwise, parts }) }
}
