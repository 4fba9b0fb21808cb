import ./drawn { rough_layout, stepped_layout, with_and_without_step }
import ./helpers { small_site }
import ./outline { Direction }
import ./sketch { lengthwise, park, plot, road }
import ./widths { Step }

test "a road between two shares grows on both sides, so each edge moves half as far" {
  layout = small_site(lengthwise([plot(), road(:fixed(10)), park()]))
  found = grips(layout, 3, 0)
  expect found.map(grip => (grip.side, grip.rate)) == [(Side.west, -0.5), (Side.east, 0.5)]
  expect found[0].width_after(-130.0) == 12.5 and found[1].width_after(-9000.0) == 0.5
}

test "an edge that can't move has no grip, and nor has a cut's only share" {
  layout = small_site(lengthwise([road(:fixed(10)), plot(copies: 3)]))
  expect grips(layout, 2, 0).map(grip => grip.side) == [Side.east]
  expect grips(layout, each(1, 3), 0).is_empty()
}

test "the step doesn't change which edges have grips, or how fast they move" (step: Step) {
  var layout = small_site(lengthwise([plot(), road(:fixed(3)), park(), road(:fixed(1))]))
  layout.requirements.step_cm = step
  expect grips(layout, 3, 0).map(grip => (grip.side, grip.rate))
    == [(Side.west, -0.5), (Side.east, 0.5)]
  expect grips(layout, 5, 0).map(grip => (grip.side, grip.rate)) == [(Side.west, -1.0)]
}

test "a drag can't make a cut that doesn't fit" {
  layout = small_site(lengthwise([road(:fixed(10)), plot()]))
  expect with_width(layout, 2, 39.5) is not none and with_width(layout, 2, 40) is none
}

test "a drag on any part sets that width exactly, or is refused" (seed: Int, width: Length) {
  layout = with_and_without_step(seed)
  for id in layout.outline.ids() {
    for grip in grips(layout, id, 0) {
      direction = if grip.side is :north | :south { Direction.across } else { Direction.lengthwise }
      expect grip.width == divided(layout.rects_of(id)[0], direction).length()
      dragged = with_width(layout, id, width) else continue
      rects = dragged.rects_of(id)
      expect rects.size > 0 and rects.all(rect => divided(rect, direction).length() == width.units)
    }
  }
}

test "a share that's fixed keeps every copy, at a width that one of them had" (seed: Int) {
  layout = rough_layout(seed)
  for id in layout.outline.ids() {
    some(:cut(cut)) = layout.outline.parent_of(id)?.content else continue
    if layout.outline.find(id)?.width is not some(:shares(_)) { continue }
    before = layout.rects_of(id)
    if before.is_empty() { continue }
    width = width_to_fix(layout, id)
    (fixed, _) = edited(layout.outline, id, :resize(:fixed(width)))
    expect Layout { ..layout, outline: fixed }.rects_of(id).size == before.size
    expect before.any(rect => divided(rect, cut.direction).length() == width.units)
  }
}

test "a share that was rounded up is fixed a step narrower, if the others need that step" {
  // The exact widths are 0.5, 0.75 and 0.75 m, so the first has nothing to spare.
  var layout =
    small_site(lengthwise([road(:fixed(38)), park(:shares(2)), plot(:shares(3)), plot(:shares(3))]))
  layout.requirements.step_cm = 50
  expect layout.rects_of(5)[0].x.length() == 100 and width_to_fix(layout, 5) == 0.5
}

test "at any step, fixing a share loses no copy, and keeps its narrowest width if that fits" (
  seed: Int,
) {
  layout = stepped_layout(seed)
  for id in layout.outline.ids() {
    some(:cut(cut)) = layout.outline.parent_of(id)?.content else continue
    if layout.outline.find(id)?.width is not some(:shares(_)) { continue }
    before = layout.rects_of(id).map(rect => divided(rect, cut.direction).length())
    narrowest = Length(Metres.units(before.min() else continue))
    width = width_to_fix(layout, id)
    (fixed, _) = edited(layout.outline, id, :resize(:fixed(width)))
    expect Layout { ..layout, outline: fixed }.rects_of(id).size >= before.size
    expect width == narrowest
      or (with_width(layout, id, narrowest) is none
        and width.units == narrowest.units - layout.requirements.step_cm)
  }
}
