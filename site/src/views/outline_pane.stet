// The left of the page: the outline, and the tools that change it.
import icons { Icon }
import ../rules/cutting { divided }
import ../rules/outline { Cut, Direction, Part }
import ../rules/sketch
import ../session
import ./command_button { CommandButton }
import ./inspector { Inspector }
import ./outline_tree { OutlineTree }

// In centimetres. A new row gets as many plots of this width as fit.
const usual_frontage = 900

pub view OutlinePane() {
  <section class="outline" aria-label="Outline of cuts">
    <header>
      <h2>"Outline"</h2>
      <div class="tools">
        <CommandButton command={:earlier}/>
        <CommandButton command={:later}/>
        <CommandButton command={:duplicate}/>
        <CommandButton command={:separate}/>
        <CommandButton command={:remove}/>
      </div>
    </header>
    <div class="tools adding">
      <AddButton what="Row" on.click={add(new_row())}/>
      <AddButton what="Plot" on.click={add(sketch.plot())}/>
      <AddButton
        what="Road"
        on.click={add(sketch.road(:fixed(session.layout.requirements.road_width)))}
      />
      <AddButton what="Park" on.click={add(sketch.park())}/>
    </div>
    if session.layout.outline.children().is_empty() {
      <p class="muted first-steps">
        "Nothing is cut yet. Try adding a row of plots, a road and then a park. Each takes the next "
        "strip of the site."
      </p>
    }
    <OutlineTree key={session.layouts_opened}/>
    <Inspector key={session.selected.id} part={session.selected}/>
  </section>
}

view AddButton(what: Str, on.click) {
  place = if session.selected.content is :cut(_) { "inside" } else { "after" }
  name = what.lower_ascii()

  <button
    class="small ghost"
    aria-label="Add a {name}"
    data-tip="Add a {name} {place} the selected part"
    on.click={on.click()}
  >
    <Icon name={icons.plus}/>
    {what}
  </button>
}

// A branch stays selected while it's being filled, so that each new part goes beside the last.
fn add(part: Part) {
  target = copy session.selected
  session.edit_selected(:add(part))
  if target.content is :cut(_) { session.select(target.id) }
}

// A row of plots, which runs the length of the strip that it's about to be given.
fn new_row() -> Part {
  (part, outline) = (session.selected, session.layout.outline)
  holder = if part.content is :cut(_) { part } else { outline.parent_of(part.id) else outline }
  direction = if holder.content is :cut(cut) { cut.direction.other() } else { Direction.lengthwise }
  room = session.focused_rect.map(rect => divided(rect, direction).length()) else 0
  frontage = max(usual_frontage, session.layout.requirements.general().frontage.units)
  plots = sketch.plot(copies: (room / frontage).clamp(1, 200))
  Part { id: 0, name: "Row", content: :cut(Cut { direction, parts: [plots] }) }
}
