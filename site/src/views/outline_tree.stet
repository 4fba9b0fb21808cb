// The outline as a tree of rows.
import icons { Icon }
import extra/tree_view
import extra/tree_view/movable
import extra/viewers/trees
import ../rules/outline { Part }
import ../session
import ../words

fn item_for(part: Part, outline: Part, level: Int) -> trees.Item {
  trees.Item {
    id: "{part.id}",
    label: words.label_in(part, outline),
    children: part.children().map(child => item_for(child, outline, level + 1)),
    is_branch: part.content is :cut(_),
    starts_open: level < 2,
  }
}

pub view OutlineTree() {
  live content = trees.from_items([item_for(session.layout.outline, session.layout.outline, 0)])
  live tree = tree_view.tree(
    @content,
    selected: "{session.selected.id}",
    selects_branches: true,
    on.select: if value.to_int() is some(id) { session.select(id) },
  )

  <movable.Movable tree={@tree} label="Outline" class="outline-tree" on.move={move_part(value)}>
    view text(row) { <RowText row={row}/> }
  </movable.Movable>
}

// A row that's dropped above or below the whole site goes to its start or its end.
fn move_part(move: movable.Move) {
  root = session.layout.outline
  id = move.id.to_int() else return
  before = move.before?.to_int()
  if move.parent?.to_int() is some(parent) {
    session.edit_part(id, :move(parent, before))
  } else {
    first = root.children().first_where(part => part.id != id)?.id
    session.edit_part(id, :move(root.id, if before is none { none } else { first }))
  }
}

view RowText(row: tree_view.Row) {
  part = session.layout.outline.find(row.id.to_int() else return) else return

  // A closed branch shows the faults of the parts that it hides.
  ids = if row.is_open == false { part.ids() } else { [part.id] }

  <span class="part">
    <PartIcon part={part}/>
    <span class="part-name">{row.label}</span>
    if part.copies > 1 { <span class="part-copies">"×{part.copies}"</span> }
    if row.is_open != true { <ClassNames part={part}/> }
    if ids.any(id => session.faulty_parts.has(id)) {
      <span class="part-fault danger" role="img" aria-label="Fails a check">
        <Icon name={icons.triangle_alert}/>
      </span>
    }
    if row.depth > 0 {
      <span class="part-width" class.fixed={part.width is :fixed(_)}>
        {words.width_of(part.width)}
      </span>
    }
  </span>
}

// A plot's class, or the classes of the plots that a closed branch hides.
view ClassNames(part: Part) {
  required = session.layout.requirements

  if not required.has_classes() { return }

  names = part.plot_classes().map(class => required.name_of(class))

  if not names.is_empty() { <span class="part-class">{names.join(", ")}</span> }
}

pub view PartIcon(part: Part) {
  match part.content {
    :land(use) => <span class="swatch {use.name}" data-class={part.class}></span>
    :cut(cut) => <Icon
      name={if cut.direction == :across { icons.rows_3 } else { icons.columns_3 }}
    />
  }
}
