import widgets/dialog
import widgets/shortcuts
import ../commands { Command }

pub view Help(on.close) {
  <dialog.Dialog class="help" aria-label="How it works" on.close={on.close()}>
    <header class="row">
      <h2>"How it works"</h2>
      <button class="end" on.click={on.close()}>"Close"</button>
    </header>
    <p>
      <strong>"Cuts. "</strong>
      "Each branch of the outline cuts its rectangle across, into strips from north to south, or "
      "lengthwise, into strips from west to east. A part has a fixed width, or shares of what the "
      "fixed widths leave. Give it copies to repeat it, as for a row of plots or a whole street. "
      "For shares in round widths, choose a setting-out step in Site and rules."
    </p>
    <p>
      <strong>"Access. "</strong>
      "Roads are traced from the entrance, through junctions that are wide enough. A plot needs "
      "its frontage in one unbroken stretch on those roads, and one that's too narrow gives none. "
      "Touching at a corner never counts."
    </p>
    <p>
      <strong>"Classes. "</strong>
      "Add a class of plot in Site and rules, and choose it for a plot or a branch. A road below the "
      "general width passes as a lane if it's wide enough for some class, and for every plot beside it."
    </p>
    <p>
      <strong>"In the plan. "</strong>
      "Click a piece to select it, and drag a grip to change its width. Click a faint arrow to "
      "move the entrance there. Scroll or pinch to zoom."
    </p>
    <shortcuts.Sheet commands={commands.as_shortcuts(Command.all)}/>
  </dialog.Dialog>
}
