// The things that a button or a key can do, so that the two can't disagree.
import widgets/shortcuts
import ./rules/editing { Edit }
import ./rules/outline { Part }
import ./session

// No key is a plain letter, since typing in the outline goes to a row by its name.
pub table Command  | label: Str         | keys: Str     | hint: Str {
  turn             | "Turn"             | "alt+t"       | "Turn this branch a quarter turn clockwise"
  mirror           | "Mirror"           | "alt+m"       | "Flip this branch from end to end"
  split_across     | "Split across"     | "alt+a"       | "Cut this piece into a north and a south half"
  split_lengthwise | "Split lengthwise" | "alt+l"       | "Cut this piece into a west and an east half"
  earlier          | "Move up"          | "alt+up"      | "Swap with the part to the north or west"
  later            | "Move down"        | "alt+down"    | "Swap with the part to the south or east"
  duplicate        | "Duplicate"        | "mod+d"       | "Put a copy after this part"
  separate         | "Separate copies"  | "alt+s"       | "Make each copy a part of its own"
  next_copy        | "Next copy"        | "alt+n"       | "Pick this part's next copy in the plan"
  remove           | "Delete"           | "delete"      | "Delete this part and all that it holds"
  undo             | "Undo"             | "mod+z"       | "Undo"
  redo             | "Redo"             | "mod+shift+z" | "Redo"
}

pub live available = Command.all.filter(command => match command {
  :undo => session.can_undo
  :redo => session.can_redo
  :next_copy => session.selected_pieces.size > 1
  else => edit_for(command, session.selected, session.layout.outline) is not none
})

pub fn run(command: Command) {
  match command {
    :undo => session.step_back()
    :redo => session.step_forward()
    :next_copy => session.pick_next_copy()
    else => if edit_for(command, session.selected, session.layout.outline) is some(change) {
      session.edit_selected(change)
    }
  }
}

pub fn as_shortcuts(commands: [Command]) -> List<shortcuts.Command<Command>> {
  commands.map(command => shortcuts.Command {
    id: command,
    label: command.label,
    keys: command.keys,
  })
}

// Returns the edit that a command makes to a part, or none if it doesn't apply to that part.
fn edit_for(command: Command, part: Part, outline: Part) -> Edit? {
  is_branch = part.content is :cut(_)
  is_inner = part.id != outline.id
  match command {
    :turn if is_branch => Edit.turn
    :mirror if is_branch => Edit.mirror
    :split_across if not is_branch => Edit.split(:across)
    :split_lengthwise if not is_branch => Edit.split(:lengthwise)
    :earlier => swap(part, outline, -1)
    :later => swap(part, outline, 1)
    :duplicate if is_inner => Edit.duplicate
    :separate if is_inner and part.copies > 1 => Edit.separate
    :remove if is_inner => Edit.remove
    else => none
  }
}

fn swap(part: Part, outline: Part, step: Int) -> Edit? {
  parent = try outline.parent_of(part.id)
  ids = parent.children().map(sibling => sibling.id)
  place = (try ids.find(part.id)) + step
  if not 0 <= place < ids.size { return none }
  Edit.move(parent.id, ids.filter(id => id != part.id).get(place))
}
