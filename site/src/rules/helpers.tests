import ./layout { Entrance, Layout }
import ./outline { Part, numbered }
import ./sketch { across, lengthwise, park, plot, road }

// A site of 40 m by 44 m, whose entrance is 15 m down its west side.
pub fn small_site(outline: Part) -> Layout {
  entrance = Entrance { side: :west, offset: 15, width: 9 }
  Layout { title: "Test", width: 40, length: 44, entrance, outline: numbered(outline) }
}

// Four plots of 10 × 15 face a park of 16 × 20 and two plots of 12 × 20 across one street.
pub fn one_street() -> Layout {
  small_site(across([
    lengthwise([plot(copies: 4)], :fixed(15), name: "North row"),
    road(:fixed(9), name: "Street"),
    lengthwise([park(:fixed(16), name: "Green"), plot(copies: 2)], name: "South row"),
  ]))
}
