// What a layout is held to.
import json { Json }
import ./areas { SquareMetres }
import ./classes { ClassId, Classes, PlotClass, PlotRules }
import ./lengths { Length }
import ./margins { Margins }
import ./percents { Percent }
import ./widths { Step }

const typical_plot = PlotRules {}

// The defaults are only typical. Each state has its own rules.
//
// These fields are the saved form, in which General's figures come one by one. To read or change
// those as a class's, use `general`, `rules_for` and `change_rules`.
pub data Requirements {
  frontage: Length = typical_plot.frontage,
  plot_area: SquareMetres = typical_plot.plot_area,
  building_width: Length = typical_plot.building_width,
  margins: Margins = typical_plot.margins,
  open_space: Percent = 10,
  park_width: Length = 10,
  road_width: Length = typical_plot.road_width,
  // At half a road's width, two halves of a road still join the halves that carry on from them.
  junction: Length = 4.5,
  classes: Classes = [],
  step_cm: Step = 1,
}

pub Requirements is Json

// What a plot that has no class is held to.
pub fn Requirements.general(self) -> PlotRules {
  PlotRules {
    frontage: @frontage,
    plot_area: @plot_area,
    building_width: @building_width,
    road_width: @road_width,
    margins: @margins,
  }
}

fn Requirements.set_general(edit self, rules: PlotRules) {
  require rules.greatest_area is none
  claim @general() == rules

  @frontage = rules.frontage
  @plot_area = rules.plot_area
  @building_width = rules.building_width
  @road_width = rules.road_width
  @margins = rules.margins
}

pub fn Requirements.has_classes(self) -> Bool { not @classes.is_empty() }

pub fn Requirements.class(self, id: ClassId?) -> read PlotClass? {
  @classes.first_where(class => class.id == id)
}

// What a plot of this class is held to.
pub fn Requirements.rules_for(self, id: ClassId?) -> PlotRules {
  claim never panics
  claim terminates
  claim every class in @classes {
    if class.id == id { result == class.rules }
  }

  claim if id is none {
    result.frontage == @frontage
      and result.plot_area == @plot_area
      and result.greatest_area is none
      and result.building_width == @building_width
      and result.road_width == @road_width
      and result.margins == @margins
  }

  if @class(id) is some(class) { class.rules } else { @general() }
}

// Changes what a plot of this class is held to. General can't be given a greatest area.
pub fn Requirements.change_rules(edit self, class: ClassId?, change: pure fn(edit PlotRules)) {
  if class is some(id) { return @change_class(id, it => change(edit it.rules)) }
  var rules = @general()
  change(edit rules)
  @set_general(rules)
}

pub fn Requirements.change_class(edit self, id: ClassId, change: pure fn(edit PlotClass)) {
  if @class_ids().find(id) is some(at) { change(edit @classes[at]) }
}

pub fn Requirements.name_of(self, id: ClassId?) -> Text {
  claim every class in @classes {
    if class.id == id { result == class.name }
  }

  claim if id is none { result == "General" }

  @class(id)?.name else classes.general
}

// All that a plot can be.
pub fn Requirements.classes_and_general(self) -> List<ClassId?> {
  claim every class: ClassId? {
    result.count_of(class) == if class is some(id) and not @class_ids().has(id) { 0 } else { 1 }
  }

  @classes.map(class => some(class.id)) + [none]
}

pub fn Requirements.class_ids(self) -> List<ClassId> { @classes.map(class => class.id) }
