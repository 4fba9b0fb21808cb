// The outline as a tree of rows.
import icons { Icon }
import extra/tree_view
import extra/viewers/trees
import ../rules/outline { Part }
import ../session
import ../words

fn item_for(part: Part, level: Int) -> trees.Item {
  trees.Item {
    id: "{part.id}",
    label: if level == 0 and part.name.is_blank() { "Whole site" } else { words.label_of(part) },
    children: part.children().map(child => item_for(child, level + 1)),
    is_branch: part.content is :cut(_),
    starts_open: level < 2,
  }
}

pub view OutlineTree() {
  live content = trees.from_items([item_for(session.layout.outline, 0)])
  live tree = tree_view.tree(
    @content,
    selected: "{session.selected.id}",
    selects_branches: true,
    on.select: if value.to_int() is some(id) { session.select(id) },
  )

  <tree_view.Rows tree={@tree} label="Outline" class="outline-tree">
    view row(it) {
      <tree_view.TreeRow tree={@tree} row={it}><RowText row={it}/></tree_view.TreeRow>
    }
  </tree_view.Rows>
}

view RowText(row: tree_view.Row) {
  part = session.layout.outline.find(row.id.to_int() else return) else return

  <span class="part">
    <PartIcon part={part}/>
    <span class="part-name">{row.label}</span>
    if part.copies > 1 { <span class="part-copies">"×{part.copies}"</span> }
    if session.faulty_parts.has(part.id) {
      <span class="part-fault danger" role="img" aria-label="Fails a check">
        <Icon name={icons.triangle_alert}/>
      </span>
    }
    if row.depth > 0 {
      <span class="part-width" class.fixed={part.width is :fixed(_)}>
        {words.width_of(part.width)}
      </span>
    }
  </span>
}

pub view PartIcon(part: Part) {
  match part.content {
    :land(use) => <span class="swatch {use.name}"></span>
    :cut(cut) => <Icon
      name={if cut.direction == :across { icons.rows_3 } else { icons.columns_3 }}
    />
  }
}
