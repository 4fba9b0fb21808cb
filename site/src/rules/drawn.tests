// Layouts that are drawn at random from a seed. A generated Part is no use for this, since its cuts
// would hardly ever fit.
import random { Rng }
import ./classes { Basis, ClassId, PlotClass, PlotRules }
import ./entrances
import ./geometry { Side }
import ./layout { Entrance, Layout }
import ./lengths { Distance, Length, Metres }
import ./margins { Margins }
import ./outline { Content, Cut, Direction, Part, Use, numbered }
import ./percents { Percent, Tenths }
import ./requirements { Requirements }
import ./survey
import ./widths { Step, Width }

// Every cut fits, leaves nothing over, and gives out its shares with no rounding.
pub fn even_layout(seed: Int) -> Layout {
  var rng = random.new(seed)
  (width, length) = (6000 + rng.below(20_000), 6000 + rng.below(20_000))
  outline = Part { id: 0, content: :cut(even_cut(edit rng, width, length, 400)) }
  side = Side.all[rng.below(4)]
  Layout {
    title: "Drawn",
    width: length_of(width),
    length: length_of(length),
    entrance: Entrance { side, offset: Distance(Metres.units(rng.below(6000))), width: 12 },
    outline: numbered(outline),
    requirements: Requirements {
      frontage: length_of(1 + rng.below(600)),
      plot_area: rng.below(72),
      building_width: length_of(1 + rng.below(300)),
      margins: Margins { front: 1.5, rear: 1, side: 0.5 },
      junction: length_of(1 + rng.below(450)),
      road_width: length_of(1 + rng.below(200)),
    },
  }
}

// The same on a site of another size, so that shares are rounded, land is left over and some cuts
// don't fit.
pub fn rough_layout(seed: Int) -> Layout {
  var rng = random.stream(seed, 1)
  (width, length) = (3000 + rng.below(20_000), 3000 + rng.below(20_000))
  Layout { ..even_layout(seed), width: length_of(width), length: length_of(length) }
}

// The same with a setting-out step above 1 cm.
pub fn stepped_layout(seed: Int) -> Layout {
  var rng = random.stream(seed, 3), layout = rough_layout(seed)
  layout.requirements.step_cm = Step([5, 10, 25, 50][rng.below(4)])
  layout
}

pub fn with_and_without_step(seed: Int) -> Layout { each(rough_layout(seed), stepped_layout(seed)) }

// A site of a few centimetres each way, with requirements to match. Its pieces are so small that
// their edges often line up, and that a model can visit all of its land.
pub fn tiny_layout(seed: Int) -> Layout {
  var rng = random.new(seed)
  (width, length) = (8 + rng.below(7), 8 + rng.below(7))
  uses = List.filled(2 + rng.below(6), Use.road)
    + List.filled(1 + rng.below(5), Use.park)
    + [Use.plot, Use.plot]
  outline = Part { id: 0, content: :cut(tiny_cut(edit rng, width, length, uses)) }
  offset = Distance(Metres.units(rng.below(5)))
  layout = Layout {
    title: "Tiny",
    width: length_of(width),
    length: length_of(length),
    entrance: Entrance { side: Side.all[rng.below(4)], offset, width: length_of(3 + rng.below(6)) },
    outline: numbered(outline),
    requirements: Requirements {
      frontage: length_of(1 + rng.below(3)),
      plot_area: 0,
      building_width: length_of(1 + rng.below(2)),
      margins: Margins { front: 0.01, rear: 0, side: 0 },
      park_width: length_of(1 + rng.below(3)),
      road_width: length_of(1 + rng.below(4)),
      junction: length_of(1 + rng.below(4)),
    },
  }

  if rng.chance(0.5) { entered(layout) } else { layout }
}

fn tiny_cut(edit rng: Rng, width: Int, length: Int, uses: [Use]) -> Cut {
  direction = if rng.below(width + length) < length {
    Direction.across
  } else {
    Direction.lengthwise
  }

  var parts = List<Part>(), room = if direction == :across { length } else { width }
  most = room * 2 / 3 + 1
  while room > 0 {
    size = min(room, 1 + rng.below(most))
    (inner_width, inner_length) = if direction == :across { (width, size) } else { (size, length) }
    area = inner_width * inner_length
    content = if area < width * length and area > 6 + rng.below(20) {
      Content.cut(tiny_cut(edit rng, inner_width, inner_length, uses))
    } else {
      Content.land(uses[rng.below(uses.size)])
    }

    parts.push(Part { id: 0, width: :fixed(length_of(size)), content })
    room -= size
  }

  Cut { direction, parts }
}

// Adds up to three classes, with figures on both sides of the general ones, and deals them out to
// the plots. A class may get none.
pub fn with_classes(take layout: Layout, seed: Int) -> Layout {
  var rng = random.stream(seed, 2), ids: List<ClassId> = [1, 2, 3, 4, 5, 6]
  rng.shuffle(edit ids)
  ids.truncate(1 + rng.below(3))
  general = layout.requirements.general()
  layout.requirements.classes = ids.map(id => drawn_class(edit rng, id, general))

  var outline = layout.outline
  outline.change_classes(_ => ids.get(rng.below(ids.size + 1)))
  Layout { ..layout, outline }
}

fn drawn_class(edit rng: Rng, id: ClassId, general: PlotRules) -> PlotClass {
  plot_area = rng.below(2 * general.plot_area + 1)
  rules = PlotRules {
    frontage: length_of(1 + rng.below(general.frontage.units + 1)),
    plot_area,
    greatest_area: if rng.chance(0.3) { plot_area + rng.below(300) } else { none },
    building_width: length_of(1 + rng.below(general.building_width.units + 1)),
    road_width: length_of(1 + rng.below(general.road_width.units + 1)),
    margins: if rng.chance(0.5) {
      general.margins
    } else {
      Margins { front: 0, rear: 0.01, side: 0 }
    },
  }

  share = if rng.chance(0.2) { 0 } else { rng.below(400) }
  PlotClass {
    id,
    name: "Class {id}",
    rules,
    share: Percent(Tenths.units(share)),
    share_by: Basis.all[rng.below(2)],
  }
}

// Moves the entrance onto a road, if one reaches the boundary.
pub fn entered(layout: Layout) -> Layout {
  entrance = entrances.nearest_opening(layout, survey.survey(layout)) else layout.entrance
  Layout { ..layout, entrance }
}

fn length_of(centimetres: Int) -> Length { Length(Metres.units(centimetres)) }

// It makes no more than `most` pieces.
fn even_cut(edit rng: Rng, width: Int, length: Int, most: Int) -> Cut {
  direction = Direction.all[rng.below(2)]
  room = if direction == :across { length } else { width }
  var parts = List<Part>()
  for _ in 0..=rng.below(3) {
    fixed = Width.fixed(length_of(1 + rng.below(room / 10)))
    part_width = if rng.chance(0.4) { fixed } else { Width.shares(1 + rng.below(3)) }
    copies = if rng.chance(0.5) { 1 } else { 2 + rng.below(2) }
    parts.push(Part { ..leaf(edit rng, part_width), copies })
  }

  // One more fixed width takes what the shares can't divide.
  rest = room - parts.sum(part => part.copies * part.width.fixed_cm())
  shares = parts.sum(part => part.copies * part.width.share_count())
  spare = if shares == 0 { rest } else { rest % shares }
  if spare > 0 {
    filler = leaf(edit rng, :fixed(length_of(spare)))
    parts.insert(rng.below(parts.size + 1), filler)
  }

  most_each = most / parts.sum(part => part.copies)
  for edit part in parts {
    size = part.width.fixed_cm() + part.width.share_count() * (rest / max(shares, 1))
    (inner_width, inner_length) = if direction == :across { (width, size) } else { (size, length) }
    if most_each >= 10 and size >= 300 and rng.chance(0.7) {
      part.content = :cut(even_cut(edit rng, inner_width, inner_length, most_each))
    }
  }

  Cut { direction, parts }
}

fn leaf(edit rng: Rng, width: Width) -> Part {
  use = [Use.plot, Use.plot, Use.road, Use.road, Use.park][rng.below(5)]
  Part { id: 0, name: "Part {rng.below(1000)}", width, content: :land(use) }
}

test "the drawn layouts have what the other tests need of them" {
  even = List.filled_by(40, seed => even_layout(seed))
  expect even.count(layout => layout.outline.depth() >= 4) >= 10
  expect even.all(it => it.pieces().all(piece => piece.land is :used(_)))

  rough = List.filled_by(40, seed => rough_layout(seed)).map(layout => layout.pieces())
  expect rough.count(pieces => pieces.any(piece => piece.land is :uncut(_))) >= 4
  expect rough.count(pieces => pieces.any(piece => piece.land is :left_over)) >= 4

  surveys = List.filled_by(40, seed => survey.survey(entered(rough_layout(seed))))
  expect surveys.count(parcels => parcels.any(it => it.building is not none and it.passes())) >= 10
  expect surveys.count(parcels => parcels.any(it => (it.road_facts.route?.size else 0) >= 3)) >= 10
}
