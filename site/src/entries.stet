// Typing that isn't entered yet. A field reports it only at Enter, or as the focus leaves it.
import browser

// A field that's removed first never reports, so whatever may remove one finishes its entry here.
pub fn finish() {
  document.query_selector("input:focus")?.blur()
  await next_draw()
}

task finish_on_leaving {
  loop {
    await Window.wait_for(["pagehide"])
    await finish()
  }
}

// Whether the last key added a character. A number's value doesn't show a point at its end.
var has_just_typed = false

// Returns the field that has the cursor, and what it held before any typing that isn't entered yet.
// Each field gives that as `data-entered`.
fn focused_field() -> (HTMLInputElement, Text)? {
  field = try document.query_selector("input:focus")?.as<HTMLInputElement>()
  entered = try field.get_attribute("data-entered")

  // A name from a file may have line breaks, which a field drops.
  (field, entered.replace("\n", "").replace("\r", ""))
}

pub fn has_typing() -> Bool {
  (field, entered) = focused_field() else return false
  @has_just_typed or field.value != entered
}

pub fn take_back_typing() {
  (field, entered) = focused_field() else return
  field.value = entered
  @has_just_typed = false

  // A field that keeps its typing in a var has an id, and hears of this as a change.
  if not field.id.is_empty() { Window.report_change(field.id) }
}

task follow_typing {
  document.on_input(event => {
    @has_just_typed = event.as<InputEvent>()?.input_type.starts_with("insert") else false
  })

  document.on_focusin(_ => @has_just_typed = false)
  document.on_beforeinput(event => {
    if event.input_type == "insertLineBreak" { @has_just_typed = false }

    // The browser's own history runs through every field, whichever has the cursor, and knows
    // nothing of what's been entered. Its menu's Undo can still take back typing.
    if event.input_type.starts_with("history") { event.prevent_default() }
    if event.input_type == "historyUndo" { take_back_typing() }
  })

  await until false
}
