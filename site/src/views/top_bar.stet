import icons { Icon }
import widgets/menus
import ../rules/examples { Example }
import ../session
import ./command_button { CommandButton }

pub view TopBar() {
  <header class="top-bar">
    <h1><Icon name={icons.land_plot}/><span class="wide-only">"Dividing Land Into Plots"</span></h1>
    <div class="tools">
      <CommandButton command={:undo}/>
      <CommandButton command={:redo}/>
    </div>
    <div class="tools end"><ExampleMenu/></div>
  </header>
}

view ExampleMenu() {
  <menus.Menu class="ghost" aria-label="Start from">
    view label() { "Start from" <Icon name={icons.chevron_down}/> }
    for example in Example.all {
      <menus.MenuItem on.click={session.open(example.layout())}>{example.label}</menus.MenuItem>
    }
  </menus.Menu>
}
