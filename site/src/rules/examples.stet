// Layouts to start from.
import ./layout { Entrance, Layout }
import ./outline { Copies, Part, numbered }
import ./sketch { across, lengthwise, park, plot, road }
import ./widths { Width }

pub table Example | label: Str {
  township        | "A main road with cross streets"
  ring            | "A ring road round a park"
  mistakes        | "A layout with mistakes to find"
  blank           | "An uncut site"
}

pub fn Example.layout(self) -> Layout {
  match self {
    :township => township()
    :ring => ring()
    :mistakes => mistakes()
    :blank => blank()
  }
}

// Whether this is one of the examples, with nothing changed but perhaps its requirements.
pub fn is_an_example(layout: Layout) -> Bool {
  Example.all.any(it => layout == Layout { ..it.layout(), requirements: copy layout.requirements })
}

// Plots side by side, from west to east.
fn row(name: Str, plots: Copies, depth: Width = :shares(1)) -> Part {
  lengthwise([plot(copies: plots)], depth, name: name)
}

// Plots one below another, from north to south.
fn column(name: Str, plots: Copies, depth: Width = :shares(1)) -> Part {
  across([plot(copies: plots)], depth, name: name)
}

fn township() -> Layout {
  street = [row("North side", 8), road(:fixed(9), name: "Cross street"), row("South side", 8)]
  square = [
    column("Main road plots", 6, :fixed(18)),
    park(name: "Gulmohar Park"),
    road(:fixed(9), name: "Park Lane"),
    column("Lane plots", 7, :fixed(15)),
  ]
  east = [
    row("North row", 6, :fixed(15)),
    road(:fixed(9), name: "North Street"),
    lengthwise(square, name: "Park square"),
    road(:fixed(9), name: "South Street"),
    row("South row", 6, :fixed(15)),
  ]
  wings = [
    across([across(street, copies: 3, name: "Street")], name: "West wing"),
    road(:fixed(12), name: "Main Road"),
    across(east, name: "East wing"),
  ]

  Layout {
    title: "Gulmohar Nagar",
    width: 156,
    length: 117,
    entrance: Entrance { side: :south, offset: 72, width: 12 },
    outline: numbered(lengthwise(wings)),
  }
}

fn ring() -> Layout {
  island = [
    row("Park plots, north", 6, :fixed(15)),
    park(name: "Maidan"),
    row("Park plots, south", 6, :fixed(15)),
  ]
  west = [plot(copies: 4), road(:fixed(12), name: "Approach"), plot(copies: 4)]
  loop_road = [
    road(:fixed(9), name: "Ring, north"),
    across(island, name: "Island"),
    road(:fixed(9), name: "Ring, south"),
  ]
  middle = [
    across(west, :fixed(18), name: "West side"),
    road(:fixed(9), name: "Ring, west"),
    across(loop_road, name: "Centre"),
    road(:fixed(9), name: "Ring, east"),
    column("East side", 8, :fixed(18)),
  ]
  end_row = [plot(:fixed(27)), plot(copies: 6), plot(:fixed(27))]
  bands = [
    lengthwise(end_row, :fixed(15), name: "North row"),
    lengthwise(middle, name: "Ring"),
    lengthwise(end_row, :fixed(15), name: "South row"),
  ]

  Layout {
    title: "Maidan Enclave",
    width: 120,
    length: 108,
    entrance: Entrance { side: :west, offset: 48, width: 12 },
    outline: numbered(across(bands)),
  }
}

// Back Lane meets Temple Street only at a corner, one row has a plot too many, and the park is
// small.
fn mistakes() -> Layout {
  west = [
    row("North row", 6, :fixed(15)),
    road(:fixed(9), name: "Temple Street"),
    lengthwise([plot(copies: 3), park(:fixed(24), name: "Pocket park")], name: "Middle row"),
    lengthwise([plot(:fixed(9), copies: 7)], :fixed(15), name: "Crowded row"),
    road(:fixed(9), name: "Tank Street"),
    row("South row", 6, :fixed(15)),
  ]
  east = [
    row("Back row", 4, :fixed(24)),
    road(:fixed(9), name: "Back Lane"),
    row("Lane row", 4),
    lengthwise([plot(:fixed(12), copies: 2)], :fixed(15), name: "Short row"),
    road(:fixed(9), name: "Tank Street, east"),
    row("Corner row", 4, :fixed(15)),
  ]
  wings = [
    road(:fixed(12), name: "Main Road"),
    across(west, name: "West wing"),
    across(east, :fixed(42), name: "East wing"),
  ]

  Layout {
    title: "First draft",
    width: 114,
    length: 87,
    entrance: Entrance { side: :south, offset: 0, width: 12 },
    outline: numbered(lengthwise(wings)),
  }
}

fn blank() -> Layout {
  Layout {
    title: "New layout",
    width: 90,
    length: 60,
    entrance: Entrance { side: :west, offset: 25.5, width: 9 },
    outline: numbered(across([])),
  }
}
