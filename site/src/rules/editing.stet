// The changes that a planner can make to an outline.
import ./classes { ClassId }
import ./outline { Copies, Cut, Direction, Part, PartId, Use, max_levels, numbered_from }
import ./widths { Width }

pub type Edit =
  | rename(Text)
  | resize(Width)
  | repeat(Copies)
  | use_as(Use)
  // Gives a class to a plot, or to every plot in a branch.
  | classify(ClassId?)
  // Changes the direction of one cut, where `turn` changes all those in a branch.
  | direct(Direction)
  | turn
  | mirror
  // Puts a new part at the end of a branch, or after a leaf.
  | add(Part)
  // Makes a leaf into a branch with two halves.
  | split(Direction)
  | duplicate
  // Makes each copy a part of its own, which can then differ from the others.
  | separate
  | remove
  | move(into: PartId, before: PartId?)

pub type Refusal = not_possible | too_many_pieces | too_deep

// Returns the outline after an edit to one of its parts, and the part that's then to be selected.
pub fn edited(outline: Part, id: PartId, change: Edit) -> (Part, PartId) {
  claim if succeeds { result.0.is_within_limits() }

  var changed = outline
  selected = apply(edit changed, id, change)
  if changed.depth() > max_levels { fail Refusal.too_deep }
  if not changed.is_within_limits() { fail Refusal.too_many_pieces }
  (changed, selected)
}

fn apply(edit root: Part, id: PartId, change: Edit) -> PartId {
  part = copy root.find(id) else fail Refusal.not_possible
  new_id = root.highest_id() + 1
  match change {
    :rename(name) => update(edit root, id, it => it.name = name)
    :resize(width) => replace_part(edit root, id, [Part { ..part, width }])
    :repeat(copies) => replace_part(edit root, id, [Part { ..part, copies }])
    :use_as(use) => replace_part(edit root, id, [used_as(part, use)])
    :classify(class) => update(edit root, id, it => it.change_classes(_ => class))
    :direct(direction) => update_cut(edit root, id, cut => cut.direction = direction)
    :turn => update_cut(edit root, id, cut => turn(edit cut))
    :mirror => update_cut(edit root, id, cut => mirror(edit cut, copy cut.direction))
    :split(direction) => replace_part(edit root, id, [halved(part, direction, new_id)])
    :separate => replace_part(edit root, id, separated(part, new_id))
    :add(new) => {
      add(edit root, part, numbered_from([new], new_id))
      return new_id
    }
    :duplicate => {
      replace_part(edit root, id, [part] + numbered_from([part], new_id))
      return new_id
    }
    :remove => {
      parent = root.parent_of(id)?.id else fail Refusal.not_possible
      replace_part(edit root, id, [])
      return parent
    }
    :move(into, before) => move(edit root, part, into, before)
  }

  id
}

// Puts any number of parts in the place of one. The whole site has no such place.
fn replace_part(edit root: Part, id: PartId, parts: [Part]) {
  parent = root.parent_of(id)?.id else fail Refusal.not_possible
  update_cut(edit root, parent, cut => {
    at = cut.parts.find_where(part => part.id == id) else panic("its parent has it")
    cut.parts = cut.parts[..at] + parts + cut.parts[at + 1..]
  })
}

fn add(edit root: Part, target: Part, new: [Part]) {
  if target.content is :cut(_) {
    update_cut(edit root, target.id, cut => cut.parts.extend(new))
  } else {
    replace_part(edit root, target.id, [target] + new)
  }
}

// A part can't go inside itself, since it has left the outline by the time its new parent is
// sought.
fn move(edit root: Part, part: Part, into: PartId, before: PartId?) {
  replace_part(edit root, part.id, [])
  update_cut(edit root, into, cut => {
    at = cut.parts.find_where(other => other.id == before) else cut.parts.size
    cut.parts.insert(at, part)
  })
}

fn used_as(part: Part, use: Use) -> Part {
  Part { ..part, content: :land(use), class: if use == :plot { part.class } else { none } }
}

fn halved(leaf: Part, direction: Direction, new_id: PartId) -> Part {
  if leaf.content is :cut(_) { fail Refusal.not_possible }
  half = Part { id: 0, content: leaf.content, class: leaf.class }
  parts = numbered_from([half, half], new_id)
  Part { ..leaf, content: :cut(Cut { direction, parts }), class: none }
}

fn separated(part: Part, new_id: PartId) -> List<Part> {
  single = Part { ..part, copies: 1 }
  [single] + numbered_from(List.filled(part.copies - 1, single), new_id)
}

fn update(edit part: Part, id: PartId, change: fn(edit Part)) {
  if part.id == id { return change(edit part) }
  if edit part.content is :cut(cut) {
    for edit child in cut.parts { update(edit child, id, change) }
  }
}

fn update_cut(edit root: Part, id: PartId, change: fn(edit Cut)) {
  if root.find(id)?.content is not some(:cut(_)) { fail Refusal.not_possible }
  update(edit root, id, part => if edit part.content is :cut(cut) { change(edit cut) })
}

// A quarter turn clockwise: what was to the west is then to the north, and what was to the north is
// to the east.
fn turn(edit cut: Cut) {
  if cut.direction == :across { cut.parts.reverse() }
  cut.direction = cut.direction.other()
  for edit part in cut.parts {
    if edit part.content is :cut(inner) { turn(edit inner) }
  }
}

// Reverses every cut that runs in this direction.
fn mirror(edit cut: Cut, direction: Direction) {
  if cut.direction == direction { cut.parts.reverse() }
  for edit part in cut.parts {
    if edit part.content is :cut(inner) { mirror(edit inner, direction) }
  }
}
