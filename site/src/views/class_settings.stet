// The fields for the classes of plot.
import icons { Icon }
import ../entries { DraftField, EntryField }
import ../rules/classes { Basis, PlotClass, max_classes }
import ../session { edit_classes }
import ./fields { PercentField }
import ./plot_fields { MarginFields, RoadWidthField, SizeFields }

pub view ClassSettings() {
  var new_name = ""

  fn add() {
    if edit_classes(:add(@new_name)) { @new_name = "" }
  }

  all = session.layout.requirements.classes

  <h2>"Classes of plot"</h2>
  for class in all { <ClassFields class={class}/> }
  if all.size < max_classes {
    <form class="class-title" on.submit={add()}>
      <DraftField
        aria-label="Name of a new class"
        placeholder="A name, such as EWS"
        draft={edit @new_name}
      />
      <button><Icon name={icons.plus}/>"Add a class"</button>
    </form>
  }
  <p class="note">
    "Each of up to {max_classes} classes has its own requirements. Select a plot or a branch to choose "
    "its class. A plot without one is General, and has the figures above."
  </p>
}

view ClassFields(class: PlotClass) {
  <section class="class-fields" aria-label="Class {class.name}">
    <div class="class-title">
      <span class="swatch plot" data-class={class.id}></span>
      <EntryField
        aria-label="Name of {class.name}"
        entered={class.name}
        on.enter={_ = edit_classes(:rename(class.id, value))}
      />
      <button
        class="ghost icon"
        aria-label="Delete {class.name}"
        data-tip="Delete this class, and make its plots General"
        on.click={_ = edit_classes(:remove(class.id))}
      >
        <Icon name={icons.trash}/>
      </button>
    </div>
    <div class="fields">
      <SizeFields class={class.id}/>
      <RoadWidthField class={class.id}/>
      <MarginFields class={class.id}/>
      <ShareFields class={class}/>
    </div>
  </section>
}

fn change(class: PlotClass, make_change: pure fn(edit PlotClass)) {
  session.change(it => it.requirements.change_class(class.id, make_change))
}

view ShareFields(class: PlotClass) {
  <PercentField
    of={class.name}
    label="Required share"
    unit="%"
    percent={class.share}
    on.change={change(class, it => it.share = value)}
  />
  <label class="field share-basis">
    "Share of"
    <select
      aria-label="{class.name} share of"
      value={class.share_by}
      on.change={change(class, it => it.share_by = value)}
    >
      for basis in Basis.all { <option value={basis.name}>{basis.label}</option> }
    </select>
  </label>
}
