// The outline: a tree whose branches cut their rectangles, and whose leaves say what the land is
// for.
import json { Json }
import ./classes { ClassId }
import ./widths { Width }

// These keep the page quick. Each is several times what a large township needs.
pub const max_pieces = 2000
pub const max_levels = 12

pub type PartId = Int
pub type Copies = Int where 1 <= it <= 200

pub table Use | label: Str {
  plot        | "Plot"
  road        | "Road"
  park        | "Park"
}

// A cut across leaves its parts from north to south, and one lengthwise from west to east.
pub type Direction = across | lengthwise

pub fn Direction.other(self) -> Direction {
  if self == :across { :lengthwise } else { :across }
}

// A part with several copies stands for that many side by side, each with the whole `width`.
pub data Part {
  id: PartId,
  name: Text = "",
  width: Width = :shares(1),
  copies: Copies = 1,
  content: Content,
  // Only a plot has a class, and one that has none is General.
  class: ClassId? = none,
}

pub type Content = land(Use) | cut(Cut)
pub data Cut { direction: Direction, parts: List<Part> }

pub Use is Json
pub Direction is Json
pub Part is Json
pub Content is Json
pub Cut is Json

pub fn Part.children(self) -> [Part] {
  if @content is :cut(cut) { cut.parts } else { [] }
}

pub fn Part.find(self, id: PartId) -> read Part? {
  if @id == id { return self }
  for child in @children() {
    if child.find(id) is some(found) { return found }
  }

  none
}

pub fn Part.parent_of(self, id: PartId) -> read Part? {
  for child in @children() {
    if child.id == id { return self }
    if child.parent_of(id) is some(found) { return found }
  }

  none
}

// The ids of this part and of all that it holds, from the top down.
pub fn Part.ids(self) -> List<PartId> { [@id] + @children().flat_map(child => child.ids()) }

pub fn Part.highest_id(self) -> PartId { @ids().max() else @id }

pub fn Part.depth(self) -> Int { 1 + (@children().map(child => child.depth()).max() else 0) }

// The classes of the plots that this part is or holds, once each.
pub fn Part.plot_classes(self) -> List<ClassId?> {
  if @content == :land(:plot) { return [@class] }
  Set.of(@children().flat_map(child => child.plot_classes())).keys()
}

// Gives each plot that this part is or holds a new class, which may depend on the one that it has.
pub fn Part.change_classes(edit self, new_class: fn(ClassId?) -> ClassId?) {
  if @content == :land(:plot) { @class = new_class(@class) }
  if edit @content is :cut(cut) {
    for edit part in cut.parts { part.change_classes(new_class) }
  }
}

// Whether the page can work with this as a whole outline, which one from a file may not be.
pub fn Part.is_sound(self) -> Bool {
  ids = @ids()
  @content is :cut(_)
    and @is_within_limits()
    and Set.of(ids).size == ids.size
    and ids.all(id => 0 < id < 1_000_000_000)
}

// Whether each class in this part and all that it holds is a plot's, and is one of these.
pub fn Part.has_only_classes(self, known: [ClassId]) -> Bool {
  claim result == gives_only(known, self)

  if @class is some(id) and not (@content == :land(:plot) and known.has(id)) { return false }
  @children().all(child => child.has_only_classes(known))
}

pub spec fn gives_only(known: [ClassId], part: Part) -> Bool {
  (if part.class is some(id) { part.content == :land(:plot) and known.has(id) })
    and if part.content is :cut(cut) {
      every child in cut.parts { gives_only(known, child) }
    }
}

pub fn Part.is_within_limits(self) -> Bool {
  @depth() <= max_levels and @leaf_count() <= max_pieces
}

// Counts each copy, and stops just past the limit, since nested copies soon multiply.
fn Part.leaf_count(self) -> Int {
  @children().sum(child => child.copies * child.leaf_count()).clamp(1, max_pieces + 1)
}

// Gives these parts and all that they hold new ids, counting up from `first`.
pub fn numbered_from(take parts: List<Part>, first: PartId) -> List<Part> {
  var next = first
  number(edit parts, edit next)
  parts
}

pub fn numbered(outline: Part) -> Part { numbered_from([outline], 1)[0] }

fn number(edit parts: List<Part>, edit next: PartId) {
  for edit part in parts {
    part.id = next
    next += 1
    if edit part.content is :cut(cut) { number(edit cut.parts, edit next) }
  }
}
