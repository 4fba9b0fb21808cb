// What the page calls things.
import ./figures
import ./rules/editing { Refusal }
import ./rules/outline { Part, max_levels, max_pieces }
import ./rules/survey { Parcel }
import ./rules/widths { Width }

pub fn label_of(part: Part) -> Text {
  if not part.name.is_blank() { return part.name }
  match part.content {
    :land(use) => use.label
    :cut(cut) => if cut.direction == :across { "Cut across" } else { "Cut lengthwise" }
  }
}

// A plot goes by its number. Anything else goes by its part's name, if that has one.
pub fn name_of(parcel: Parcel, outline: Part) -> Text {
  part = outline.find(parcel.piece.part) else panic("every piece comes from a part")
  if parcel.piece.land is :used(use) and (use == :plot or part.name.is_blank()) {
    return "{use.label} {parcel.number}"
  }

  label_of(part)
}

pub fn width_of(width: Width) -> Text {
  match width {
    :fixed(length) => "{figures.metres(length.units)} m"
    :shares(count) => count.with_noun("share", "shares")
  }
}

pub fn refusal(reason: Refusal) -> Text {
  match reason {
    :not_possible => "That can't be done to this part."
    :too_many_pieces => "A layout can have at most {max_pieces.with_commas()} pieces."
    :too_deep => "An outline can be at most {max_levels} levels deep."
  }
}
