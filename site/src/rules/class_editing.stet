// The changes to a layout's classes that may be refused, or that reach its plots.
import unicode
import ./areas { SquareMetres }
import ./classes { ClassId, ClassName, PlotClass, PlotRules, max_classes }
import ./layout { Layout }
import ./requirements { Requirements }

// A name is given as it was typed.
pub type ClassEdit =
  | add(Text)
  | rename(ClassId, Text)
  | limit_area(ClassId, least: SquareMetres, greatest: SquareMetres?)
  | remove(ClassId)

pub type ClassRefusal = too_many | name_length | name_is_taken | greatest_below_least

pub fn with_class_edit(layout: Layout, change: ClassEdit) -> Layout {
  var outline = layout.outline, required = layout.requirements
  match change {
    :add(typed) => {
      id = unused_id(required) else fail ClassRefusal.too_many
      name = free_name(typed, id, required)
      required.classes.push(PlotClass { id, name, rules: required.general() })
    }
    :rename(id, typed) => {
      name = free_name(typed, id, required)
      required.change_class(id, class => class.name = name)
    }
    :limit_area(id, plot_area, greatest_area) => {
      if greatest_area is some(greatest) and greatest < plot_area {
        fail ClassRefusal.greatest_below_least
      }

      required.change_rules(id, it => it = PlotRules { ..it, plot_area, greatest_area })
    }
    :remove(id) => {
      outline.change_classes(class => if class == id { none } else { class })
      required.classes.retain(class => class.id != id)
    }
  }

  Layout { ..layout, outline, requirements: required }
}

fn unused_id(required: Requirements) -> ClassId? {
  for id in 1..=max_classes {
    if required.class(id) is none { return id }
  }

  none
}

// The name that the class with this id may take, which may be its own in another case.
fn free_name(typed: Str, id: ClassId, required: Requirements) -> ClassName {
  name = ClassName.of(unicode.trim(typed)) else fail ClassRefusal.name_length
  key = unicode.name_key(name)
  is_taken = key == unicode.name_key(classes.general)
    or required.classes.any(class => class.id != id and unicode.name_key(class.name) == key)
  if is_taken { fail ClassRefusal.name_is_taken }
  name
}
