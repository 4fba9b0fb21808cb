// The fields for the site, its entrance and the requirements.
import ../rules/geometry { Side }
import ../rules/layout { Entrance }
import ../rules/requirements { Requirements }
import ../rules/widths { Step, steps }
import ../session { change }
import ./class_settings { ClassSettings }
import ./fields { DistanceField, LengthField, PercentField }
import ./plot_fields { MarginFields, RoadWidthField, SizeFields }

pub view Settings() {
  required = session.layout.requirements

  <h2>"Site"</h2>
  <div class="fields">
    <LengthField
      label="West to east"
      length={session.layout.width}
      on.change={change(it => it.width = value)}
    />
    <LengthField
      label="North to south"
      length={session.layout.length}
      on.change={change(it => it.length = value)}
    />
  </div>
  <EntranceFields entrance={session.layout.entrance}/>
  <StepChoice step={required.step_cm}/>
  <GeneralPlotFields has_classes={required.has_classes()}/>
  <RoadAndParkFields required={required}/>
  <ClassSettings/>
}

view EntranceFields(entrance: Entrance) {
  <div class="fields">
    <label class="field">
      "Entrance side"
      <select value={entrance.side} on.change={change(it => it.entrance.side = value)}>
        for side in Side.all { <option value={side.name}>{side.label}</option> }
      </select>
    </label>
    <DistanceField
      label={if entrance.side is :north | :south { "From the west" } else { "From the north" }}
      distance={entrance.offset}
      on.change={change(it => it.entrance.offset = value)}
    />
    <LengthField
      label="Entrance width"
      length={entrance.width}
      on.change={change(it => it.entrance.width = value)}
    />
  </div>
}

view StepChoice(step: Step) {
  <label class="field">
    "Setting-out step"
    <select value={step} on.change={change(it => it.requirements.step_cm = value)}>
      for choice in steps { <option value="{choice}">"{choice} cm"</option> }
    </select>
  </label>
  <p class="note">
    "Each share's width is a whole number of steps, but a cut's last share also takes the odd "
    "centimetres. Fixed widths aren't rounded."
  </p>
}

view GeneralPlotFields(has_classes: Bool) {
  kind = if has_classes { "General plot" } else { "plot" }

  <h2>"Each {kind} needs at least"</h2>
  <div class="fields"><SizeFields class={none}/></div>
  <h2>"Open margins on each {kind}"</h2>
  <div class="fields"><MarginFields class={none}/></div>
  <p class="note">"A corner plot keeps the front margin from each of its roads."</p>
}

view RoadAndParkFields(required: Requirements) {
  <h2>"Roads and parks need at least"</h2>
  <div class="fields">
    <RoadWidthField class={none}/>
    <LengthField
      label="Junction width"
      length={required.junction}
      on.change={change(it => it.requirements.junction = value)}
    />
  </div>
  <div class="fields">
    <PercentField
      label="Open space"
      unit="% of the site"
      percent={required.open_space}
      on.change={change(it => it.requirements.open_space = value)}
    />
    <LengthField
      label="Park width"
      length={required.park_width}
      on.change={change(it => it.requirements.park_width = value)}
    />
  </div>
  <p class="note">
    "A park counts as open space if it's this wide and has a plot's frontage, or shares an edge "
    "this long with a park that counts. The figures that a layout starts with are only typical, so "
    "enter those of your own state."
  </p>
}
