import ./classes { PlotClass, PlotRules }
import ./layout { Entrance, Layout }
import ./margins { Margins }
import ./outline { Part, numbered }
import ./requirements { Requirements }
import ./sketch { across, lengthwise, park, plot, road }

// A site of 40 m by 44 m, whose entrance is 15 m down its west side.
pub fn small_site(outline: Part) -> Layout {
  entrance = Entrance { side: :west, offset: 15, width: 9 }
  Layout { title: "Test", width: 40, length: 44, entrance, outline: numbered(outline) }
}

// Four plots of 10 × 15 face a park of 16 × 20 and two plots of 12 × 20 across one street.
pub fn one_street() -> Layout {
  small_site(across([
    lengthwise([plot(copies: 4)], :fixed(15), name: "North row"),
    road(:fixed(9), name: "Street"),
    lengthwise([park(:fixed(16), name: "Green"), plot(copies: 2)], name: "South row"),
  ]))
}

// A site of 60 m by 39 m. `middle` takes the 9 m between two rows of six plots, and the entrance.
pub fn street_of(middle: Part) -> Layout {
  row = lengthwise([plot(copies: 6)], :fixed(15))
  Layout {
    title: "The street",
    width: 60,
    length: 39,
    entrance: Entrance { side: :west, offset: 15, width: 9 },
    outline: numbered(across([row, middle, row])),
    requirements: Requirements { open_space: 0 },
  }
}

// A site of 60 m by 51 m that fails every check. Its entrance runs past the north-east corner, and
// its roads have to be 7 m wide, which the lane isn't.
//
//   | 1        | 2 | 3 | Strip | Green  | M |
//   | 4     | Street, 7 m wide          | a |
//   | 5     | 6          | left over    | i |
//   | Lane, cut off | Crowded row       | n |
//   | 7             | 8       | 9       |   |
pub fn every_fault() -> Layout {
  north = [
    plot(:fixed(12.25)),
    plot(:fixed(4.5)),
    plot(:fixed(9)),
    park(:fixed(8), name: "Strip"),
    park(name: "Green"),
  ]
  crowded = lengthwise([plot(:fixed(9), copies: 4)], name: "Crowded row")
  rows = [
    lengthwise(north, :fixed(15)),
    lengthwise([plot(:fixed(10)), road(name: "Street")], :fixed(7)),
    lengthwise([plot(:fixed(10)), plot(:fixed(20))], :fixed(8), name: "Short row"),
    lengthwise([road(:fixed(20), name: "Lane"), crowded], :fixed(6)),
    lengthwise([plot(:fixed(20)), plot(:fixed(15)), plot()]),
  ]

  Layout {
    title: "Every fault",
    width: 60,
    length: 51,
    entrance: Entrance { side: :north, offset: 51, width: 12 },
    outline: numbered(lengthwise([across(rows), road(:fixed(9), name: "Main")])),
    requirements: Requirements { road_width: 7 },
  }
}

pub const ews = PlotClass {
  id: 1,
  name: "EWS",
  rules: PlotRules {
    frontage: 3.5,
    plot_area: 30,
    greatest_area: 50,
    building_width: 2.5,
    road_width: 6,
    margins: Margins { front: 1.5, rear: 1, side: 0 },
  },
  share: 20,
}

// A site of 49 m by 63 m, with a main road down its west side. From the north, the rest has a row
// of ten EWS plots, a 6 m lane, another such row, four General plots, a 9 m street and four more.
pub fn colony(
  first_row: [Part] = [plot(copies: 10, class: 1)],
  lane: Part = road(:fixed(6), name: "Lane"),
) -> Layout {
  rows = [
    lengthwise(first_row, :fixed(9), name: "First row"),
    lane,
    lengthwise([plot(copies: 10, class: 1)], :fixed(9), name: "Second row"),
    lengthwise([plot(copies: 4)], :fixed(15), name: "Third row"),
    road(:fixed(9), name: "Street"),
    lengthwise([plot(copies: 4)], :fixed(15), name: "Fourth row"),
  ]

  Layout {
    title: "The colony",
    width: 49,
    length: 63,
    entrance: Entrance { side: :north, offset: 0, width: 9 },
    outline: numbered(lengthwise([road(:fixed(9), name: "Main"), across(rows, name: "Rows")])),
    requirements: Requirements { open_space: 0, classes: [ews] },
  }
}
