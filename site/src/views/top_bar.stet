import icons { Icon }
import ./command_button { CommandButton }

pub view TopBar() {
  <header class="top-bar">
    <h1><Icon name={icons.land_plot}/><span class="wide-only">"Dividing Land Into Plots"</span></h1>
    <div class="tools">
      <CommandButton command={:undo}/>
      <CommandButton command={:redo}/>
    </div>
  </header>
}
