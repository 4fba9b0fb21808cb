// The layout that's being worked on: what follows from it, what's selected, and its changes.
import extra/undo
import widgets/toasts
import ./rules/checks { checklist }
import ./rules/class_editing { ClassEdit, with_class_edit }
import ./rules/editing { Edit, edited }
import ./rules/geometry { Rect }
import ./rules/layout { Layout }
import ./rules/lengths { Length }
import ./rules/outline { Part, PartId }
import ./rules/parcel { Parcel }
import ./rules/statement { Statement, statement_of }
import ./rules/stretching { with_width }
import ./rules/survey { survey }
import ./saved_layout
import ./words

// What a drag would make of the layout. It's shown, but isn't saved until the drag ends.
var preview: Layout? = none

pub live layout = @preview else saved_layout.value

pub live parcels = survey(@layout)
pub live statement = statement_of(@layout, @parcels)
pub live outcomes = checklist(@layout, @parcels, @statement)
pub live faulty_parts = Set.of(@parcels.filter(it => not it.passes()).map(it => it.piece.part))

var selected_id: PartId = 0

// Which of the selected part's pieces was clicked, since a part may have many copies.
var picked_copy: Int? = none

pub live selected: Part = @layout.outline.find(@selected_id) else @layout.outline
pub live selected_rects = @layout.rects_of(@selected.id)

// The indexes of the selected part's own pieces.
pub live selected_pieces = indexes_of(@selected.id, @parcels)

// The index of the piece whose details show.
pub live picked: Size? = if @selected_pieces.size == 1 {
  @selected_pieces[0]
} else {
  @selected_pieces.get(try @picked_copy)
}

// The one rectangle that stands for the selected part: the picked piece's, or else its first.
pub live focused_rect: Rect? = {
  piece = @picked.map(index => @parcels[index].piece.rect)
  if @selected.content is :land(_) and piece is not none { piece } else { @selected_rects.first() }
}

fn indexes_of(id: PartId, parcels: [Parcel]) -> List<Size> {
  var indexes = List<Size>()
  for index, parcel in parcels {
    if parcel.piece.part == id { indexes.push(index) }
  }

  indexes
}

pub fn select(id: PartId) { (@selected_id, @picked_copy) = (id, none) }

pub fn pick(index: Int) {
  parcel = @parcels.get(index) else return
  @selected_id = parcel.piece.part
  @picked_copy = @parcels[..index].count(other => other.piece.part == parcel.piece.part)
}

// After the last copy comes the first again.
pub fn pick_next_copy() {
  next = (@picked_copy else -1) + 1
  @picked_copy = if next < @selected_pieces.size { next } else { 0 }
}

var layout_before: Layout? = none

// What the layout added up to before the latest change, or before the drag that's going on.
pub live statement_before: Statement? = {
  before = if @preview is none { try @layout_before } else { saved_layout.value }
  statement_of(before, survey(before))
}

// Undo brings back the selection too, so that it's plain what was undone.
data Snapshot { layout: Layout, selected_id: PartId }

var history = undo.History<Snapshot>.new(max_steps: 200)

pub live can_undo = @history.can_undo()
pub live can_redo = @history.can_redo()

fn snapshot() -> Snapshot {
  Snapshot { layout: saved_layout.value, selected_id: @selected_id }
}

pub fn forget_history() {
  @history.clear()
  @layout_before = none
}

// Every change to the layout comes through here, as one step that can be undone.
fn change_to(next: Layout) {
  if next == saved_layout.value { return }
  @history.record(snapshot())
  @layout_before = saved_layout.value
  saved_layout.set(next)
}

pub fn change(make_change: pure fn(edit Layout)) {
  var next = copy @layout
  make_change(edit next)
  change_to(next)
}

// Ids mean something else in another layout, so the outline's rows start afresh when this changes.
pub var layouts_opened = 0

// Puts another layout in this one's place. opening.stet first sees that no work is lost by that.
pub fn replace_layout(next: Layout) {
  @layouts_opened += 1
  change_to(next)
  @layout_before = none
  select(next.outline.id)
}

pub fn edit_part(id: PartId, what: Edit) {
  (outline, next_id) = edited(@layout.outline, id, what) catch refusal {
    return toasts.show(words.refusal(refusal), kind: :warning)
  }

  clicked = @picked
  change_to(Layout { ..@layout, outline })
  if next_id != @selected_id { select(next_id) }

  // Separating leaves every piece where it was, and the one that was picked is the one to work on.
  if what == :separate and clicked is some(index) { pick(index) }
}

pub fn edit_selected(what: Edit) { edit_part(@selected.id, what) }

// Returns false if the change is refused.
pub fn edit_classes(what: ClassEdit) -> Bool {
  next = with_class_edit(@layout, what) catch refusal {
    toasts.show(words.class_refusal(refusal), kind: :warning)
    return false
  }

  change_to(next)
  true
}

pub fn preview_width(width: Length) {
  if with_width(saved_layout.value, @selected.id, width) is some(next) { @preview = next }
}

pub fn drop_preview() { @preview = none }

pub fn keep_preview() {
  if @preview.take() is some(next) { change_to(next) }
}

pub fn step_back() {
  var state = snapshot()
  if @history.undo(edit state) { restore(state) }
}

pub fn step_forward() {
  var state = snapshot()
  if @history.redo(edit state) { restore(state) }
}

fn restore(state: Snapshot) {
  @layout_before = none
  saved_layout.set(state.layout)
  select(state.selected_id)
}
