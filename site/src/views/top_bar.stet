import icons { Icon }
import uploads
import widgets/menus
import ../entries { EntryField }
import ../files
import ../opening
import ../rules/examples { Example }
import ../rules/layout { Layout }
import ../session
import ./command_button { CommandButton }
import ./help { Help }
import ./sheet { Sheet }

type Open = sheet | help

pub view TopBar() {
  var open: Open? = none

  <header class="top-bar">
    <h1><Icon name={icons.land_plot}/><span class="wide-only">"Dividing Land Into Plots"</span></h1>
    <EntryField
      class="title"
      aria-label="Title of the layout"
      placeholder="Untitled layout"
      maxlength="60"
      entered={session.layout.title}
      on.enter={session.change(it => it.title = value.trim())}
    />
    <div class="tools">
      <CommandButton command={:undo}/>
      <CommandButton command={:redo}/>
    </div>
    <div class="tools end">
      <ExampleMenu/>
      <FileButtons/>
      <button
        class="ghost"
        aria-label="Sheet"
        data-tip="See it all on one sheet, to print"
        on.click={@open = :sheet}
      >
        <Icon name={icons.printer}/><span class="wide-only">"Sheet"</span>
      </button>
      <button
        class="ghost icon"
        aria-label="How it works"
        data-tip="How it works"
        on.click={@open = :help}
      >
        <Icon name={icons.circle_question_mark}/>
      </button>
    </div>
  </header>
  if @open == :sheet { <Sheet on.close={@open = none}/> }
  if @open == :help { <Help on.close={@open = none}/> }
}

view FileButtons() {
  <uploads.FileButton
    class="ghost"
    aria-label="Open"
    data-tip="Open a layout's file"
    accept=".json"
    multiple={false}
    on.files={for file in value { files.open(file) }}
  >
    <Icon name={icons.folder_open}/><span class="wide-only">"Open"</span>
  </uploads.FileButton>
  <button
    class="ghost"
    aria-label="Save"
    data-tip="Save this layout as a file"
    on.click={files.save(session.layout)}
  >
    <Icon name={icons.save}/><span class="wide-only">"Save"</span>
  </button>
}

view ExampleMenu() {
  <menus.Menu class="ghost" aria-label="Start from">
    view label() { "Start from" <Icon name={icons.chevron_down}/> }
    for example in Example.all {
      <menus.MenuItem on.click={start_from(example)}>{example.label}</menus.MenuItem>
    }
  </menus.Menu>
}

// The requirements are the office's own, so they carry over.
fn start_from(example: Example) {
  opening.open(Layout { ..example.layout(), requirements: session.layout.requirements })
}
