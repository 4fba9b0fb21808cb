import ./outline { Part }
import ./sketch { across, lengthwise, plot, road }

// The greatest width of each road on a site of 30 m each way, in metres.
fn widths_in(outline: Part) -> List<Int> {
  site = geometry.rect_at(0, 0, 3000, 3000)
  pieces = cutting.pieces(outline, site, 1)
  var widths = List<Int>()
  for index, rect in roadways_of(pieces, site, 3000) {
    if pieces[index].is_used_as(:road) { widths.push(rect.narrowest() / 100) }
  }

  widths
}

test "a street is wider only where all of a piece has road beside it" {
  south = lengthwise([road(:fixed(20)), plot()], :fixed(4))
  expect widths_in(across([plot(), road(:fixed(5)), south, plot()])) == [5, 9]
}

test "the middle of a crossroads is no wider than the wider of its roads" {
  arm = lengthwise([plot(), road(:fixed(4)), plot()])
  street = lengthwise([road(), road(:fixed(4)), road()], :fixed(6))
  expect widths_in(across([arm, street, arm])) == [4, 6, 6, 6, 4]
}

test "land beyond the site, or that's left over, adds nothing to a road's width" {
  expect widths_in(across([road(:fixed(2)), road(:fixed(3))])) == [5, 5]
}
