// Typing that isn't entered yet: the fields that hold it, and what keys and other events do to it.
// Every field that's typed in is one of the two views here.
import browser
import widgets/shortcuts
import ./commands { Command }

// Shows `entered`, and passes on what's typed only at Enter, or as the focus leaves it.
pub view EntryField(entered: Str, on.enter: Text, ...input) {
  <input value={entered} data-entered={entered} on.change={on.enter(value)} .../>
}

// Keeps what's typed in `draft`, for a form to send. Until then, none of it is entered.
pub view DraftField(edit draft: Text, ...input) {
  var has_cursor = false

  task take_back {
    restart on @times_taken_back

    if @has_cursor { @draft = "" }
  }

  <input
    value={edit @draft}
    data-entered=""
    on.focus={@has_cursor = true}
    on.blur={@has_cursor = false}
    ...
  />
}

// A key that's pressed in a field. `shortcut` is the command that the page's listener has for it.
pub fn press(key: KeyEvent, shortcut: Command?) {
  if undo_or_redo(key) is some(command) {
    key.prevent_default()
    if not has_typing() { return commands.run(command) }
    if command == :undo { take_back_typing() }
  } else if shortcut is some(command) {
    finish_then_run(command)
  }
}

// The listener leaves these two keys to the field that they're pressed in.
fn undo_or_redo(key: KeyEvent) -> Command? {
  keys = try shortcuts.keys_of(key)
  [Command.undo, Command.redo].first_where(command => command.keys == keys)
}

// A field that's removed never passes on its typing, so whatever may remove one calls this first.
pub fn finish() {
  document.query_selector("input:focus")?.blur()
  await next_draw()
}

action finish_then_run(command: Command) {
  queue if running

  await finish()
  commands.run(command)
}

task finish_on_leaving {
  loop {
    await Window.wait_for(["pagehide"])
    await finish()
  }
}

// Whether the last key added a character. A number's value doesn't show a point at its end.
var has_just_typed = false

// A browser sends no event for a value that code writes, so a draft follows this.
var times_taken_back = 0

// Returns the field that has the cursor, and what it held before any typing that isn't entered yet.
fn focused_field() -> (HTMLInputElement, Text)? {
  field = try document.query_selector("input:focus")?.as<HTMLInputElement>()
  entered = try field.get_attribute("data-entered")

  // A name from a file may have line breaks, which a field drops.
  (field, entered.replace("\n", "").replace("\r", ""))
}

fn has_typing() -> Bool {
  (field, entered) = focused_field() else return false
  @has_just_typed or field.value != entered
}

fn take_back_typing() {
  (field, entered) = focused_field() else return
  field.value = entered
  @has_just_typed = false
  @times_taken_back += 1
}

task follow_typing {
  document.on_input(event => {
    @has_just_typed = event.as<InputEvent>()?.input_type.starts_with("insert") else false
  })

  document.on_focusin(_ => @has_just_typed = false)
  document.on_beforeinput(event => {
    if event.input_type == "insertLineBreak" { @has_just_typed = false }

    // The browser's own history runs through every field, whichever has the cursor, and knows
    // nothing of what's been entered. Its menu's Undo can still take back typing.
    if event.input_type.starts_with("history") { event.prevent_default() }
    if event.input_type == "historyUndo" { take_back_typing() }
  })

  await until false
}
