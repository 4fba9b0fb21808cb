// What the page calls things.
import ./figures
import ./rules/class_editing { ClassRefusal }
import ./rules/classes { general, longest_name, max_classes }
import ./rules/editing { Refusal }
import ./rules/outline { Direction, Part, max_levels, max_pieces }
import ./rules/parcel { Parcel }
import ./rules/widths { Width }

pub fn label_in(part: Part, outline: Part) -> Text {
  if not part.name.is_blank() { return part.name }
  if part.id == outline.id { return "Whole site" }
  match part.content {
    :land(use) => use.label
    :cut(cut) => cut_label(cut.direction)
  }
}

pub fn cut_label(direction: Direction) -> Text { "Cut {direction.name}" }

// A plot goes by its number. Anything else goes by its part's name, if that has one.
pub fn name_of(parcel: Parcel, outline: Part) -> Text {
  part = outline.find(parcel.piece.part) else panic("every piece comes from a part")
  if parcel.piece.land is :used(use) and (use == :plot or part.name.is_blank()) {
    return "{use.label} {parcel.number}"
  }

  label_in(part, outline)
}

// Names the pieces in one list. Any that would have the same name are told apart by where they are.
pub fn names_of(listed: [Parcel], outline: Part) -> List<Text> {
  names = listed.map(parcel => name_of(parcel, outline))
  List.filled_by(listed.size, at => {
    if names.count(name => name == names[at]) == 1 { return copy names[at] }
    rect = listed[at].piece.rect
    (x, y) = (figures.metres(rect.x.from), figures.metres(rect.y.from))
    "{names[at]} ({x} m from the west, {y} m from the north)"
  })
}

pub fn width_of(width: Width) -> Text {
  match width {
    :fixed(length) => "{figures.metres(length.units)} m"
    :shares(count) => count.with_noun("share", "shares")
  }
}

pub fn refusal(reason: Refusal) -> Text {
  match reason {
    :not_possible => "That can't be done to this part."
    :too_many_pieces => "A layout can have at most {max_pieces.with_commas()} pieces."
    :too_deep => "An outline can be at most {max_levels} levels deep."
  }
}

pub fn class_refusal(reason: ClassRefusal) -> Text {
  match reason {
    :too_many => "There can be at most {max_classes} classes."
    :name_length => "A class's name has 1 to {longest_name} characters."
    :name_is_taken =>
      "That name is taken. A class can't have another's name, or be called {general}."
    :greatest_below_least => "A class's greatest area can't be below its least."
  }
}

pub fn file_name(title: Str, extension: Str) -> Text {
  "{if title.is_blank() { "Layout" } else { title }}.{extension}"
}
