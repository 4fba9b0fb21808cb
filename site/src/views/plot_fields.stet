// The fields for what a plot is held to, which a class and General share. General's `class` is
// none.
import ../rules/areas { SquareMetres }
import ../rules/classes { ClassId, PlotRules }
import ../session { edit_classes }
import ./fields { AreaField, DistanceField, LengthField, NumberField, read_area }

fn rules_of(class: ClassId?) -> PlotRules { session.layout.requirements.rules_for(class) }

// A class's fields are called after it, and General's go by their labels alone.
fn owner(class: ClassId?) -> Text { session.layout.requirements.class(class)?.name else "" }

fn change(class: ClassId?, make_change: pure fn(edit PlotRules)) {
  session.change(it => it.requirements.change_rules(class, make_change))
}

pub view SizeFields(class: ClassId?) {
  (of, rules) = (owner(class), rules_of(class))

  <LengthField
    of={of}
    label="Frontage"
    length={rules.frontage}
    on.change={change(class, it => it.frontage = value)}
  />
  if class is some(id) {
    <AreaLimits class={id}/>
  } else {
    <AreaField
      label="Plot area"
      area={rules.plot_area}
      on.change={change(class, it => it.plot_area = value)}
    />
  }
  <LengthField
    of={of}
    label="Building width"
    length={rules.building_width}
    on.change={change(class, it => it.building_width = value)}
  />
}

// Only a class has a greatest area, and a change to either limit is refused if they would cross.
view AreaLimits(class: ClassId) {
  (of, rules) = (owner(class), rules_of(class))

  <AreaField
    of={of}
    label="Least area"
    area={rules.plot_area}
    on.change={_ = edit_classes(:limit_area(class, value, rules.greatest_area))}
  />
  <NumberField
    of={of}
    label="Greatest area"
    unit="m²"
    shown={rules.greatest_area.map(area => "{area}") else ""}
    range="a whole number up to 100,000, or nothing"
    is_optional
    read={read_limit}
    on.change={_ = edit_classes(:limit_area(class, rules.plot_area, value))}
  />
}

// A blank field is a sound entry, and sets no limit.
fn read_limit(text: Str) -> SquareMetres?? {
  if text.is_blank() { some(none) } else { some(some(try read_area(text.trim()))) }
}

pub view RoadWidthField(class: ClassId?) {
  <LengthField
    of={owner(class)}
    label="Road width"
    length={rules_of(class).road_width}
    on.change={change(class, it => it.road_width = value)}
  />
}

pub view MarginFields(class: ClassId?) {
  (of, margins) = (owner(class), rules_of(class).margins)

  <DistanceField
    of={of}
    label="Front margin"
    distance={margins.front}
    on.change={change(class, it => it.margins.front = value)}
  />
  <DistanceField
    of={of}
    label="Rear margin"
    distance={margins.rear}
    on.change={change(class, it => it.margins.rear = value)}
  />
  <DistanceField
    of={of}
    label="Side margin"
    distance={margins.side}
    on.change={change(class, it => it.margins.side = value)}
  />
}
