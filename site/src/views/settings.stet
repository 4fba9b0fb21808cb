// The fields for the site, its entrance and the requirements.
import ../rules/geometry { Side }
import ../rules/layout { Entrance, Percent, Requirements, SquareMetres, Tenths }
import ../rules/margins { Margins }
import ../session { change }
import ./fields { DistanceField, LengthField, NumberField }

pub view Settings() {
  required = session.layout.requirements

  <h2>"Site"</h2>
  <div class="fields">
    <LengthField
      label="West to east"
      length={session.layout.width}
      on.change={change(it => it.width = value)}
    />
    <LengthField
      label="North to south"
      length={session.layout.length}
      on.change={change(it => it.length = value)}
    />
  </div>
  <EntranceFields entrance={session.layout.entrance}/>
  <PlotRules required={required}/>
  <MarginRules margins={required.margins}/>
  <RoadAndParkRules required={required}/>
}

view EntranceFields(entrance: Entrance) {
  <div class="fields">
    <label class="field">
      "Entrance side"
      <select value={entrance.side} on.change={change(it => it.entrance.side = value)}>
        for side in Side.all { <option value={side.name}>{side.label}</option> }
      </select>
    </label>
    <DistanceField
      label={if entrance.side is :north | :south { "From the west" } else { "From the north" }}
      distance={entrance.offset}
      on.change={change(it => it.entrance.offset = value)}
    />
    <LengthField
      label="Entrance width"
      length={entrance.width}
      on.change={change(it => it.entrance.width = value)}
    />
  </div>
}

view PlotRules(required: Requirements) {
  <h2>"Each plot needs at least"</h2>
  <div class="fields">
    <LengthField
      label="Frontage"
      length={required.frontage}
      on.change={change(it => it.requirements.frontage = value)}
    />
    <NumberField
      label="Plot area"
      unit="m²"
      shown="{required.plot_area}"
      range="a whole number from 0 to 100,000"
      read={read_area}
      on.change={change(it => it.requirements.plot_area = value)}
    />
    <LengthField
      label="Building width"
      length={required.building_width}
      on.change={change(it => it.requirements.building_width = value)}
    />
  </div>
}

view MarginRules(margins: Margins) {
  <h2>"Open margins on each plot"</h2>
  <div class="fields">
    <DistanceField
      label="Front margin"
      distance={margins.front}
      on.change={change(it => it.requirements.margins.front = value)}
    />
    <DistanceField
      label="Rear margin"
      distance={margins.rear}
      on.change={change(it => it.requirements.margins.rear = value)}
    />
    <DistanceField
      label="Side margin"
      distance={margins.side}
      on.change={change(it => it.requirements.margins.side = value)}
    />
  </div>
  <p class="note">"A corner plot keeps the front margin from each of its roads."</p>
}

view RoadAndParkRules(required: Requirements) {
  <h2>"Roads and parks need at least"</h2>
  <div class="fields">
    <LengthField
      label="Road width"
      length={required.road_width}
      on.change={change(it => it.requirements.road_width = value)}
    />
    <LengthField
      label="Junction width"
      length={required.junction}
      on.change={change(it => it.requirements.junction = value)}
    />
  </div>
  <div class="fields">
    <NumberField
      label="Open space"
      unit="% of the site"
      shown="{F64(required.open_space.units) / 10.0}"
      range="a percentage from 0 to 100, to one decimal place"
      read={read_percent}
      on.change={change(it => it.requirements.open_space = value)}
    />
    <LengthField
      label="Park width"
      length={required.park_width}
      on.change={change(it => it.requirements.park_width = value)}
    />
  </div>
  <p class="note">
    "A park counts as open space if it's this wide and has a plot's frontage, or shares an edge "
    "this long with a park that counts. The figures that a layout starts with are only typical, so "
    "enter those of your own state."
  </p>
}

fn read_area(text: Str) -> SquareMetres? { SquareMetres.of(try text.to_int()) }

fn read_percent(text: Str) -> Percent? { Percent.of(try Tenths.read(text)) }
