// Classes of plot, such as EWS, which each have requirements of their own.
import json { Json }
import unicode
import ./areas { SquareMetres }
import ./lengths { Length }
import ./margins { Margins }
import ./percents { Percent }

pub const max_classes = 6
pub const longest_name = 20

// What the plots that have no class are called.
pub const general = "General"

// A class keeps its id when it's renamed, and no two have the same. Where a plot's class is
// optional, none stands for General.
pub type ClassId = Int where 1 <= it <= max_classes

pub type ClassName = Text where 1 <= it.char_count() <= longest_name and unicode.trim(it) != ""

// What one plot is held to. The defaults are the typical figures, which General starts with too.
pub data PlotRules {
  frontage: Length = 6,
  plot_area: SquareMetres = 72,
  greatest_area: SquareMetres? = none,
  building_width: Length = 4,
  road_width: Length = 9,
  margins: Margins = Margins {},
} where plot_area <= (greatest_area else plot_area)

// What a share is a share of.
pub table Basis | label: Str {
  number        | "Number of plots"
  area          | "Area of plots"
}

pub data PlotClass {
  key id: ClassId,
  name: ClassName,
  rules: PlotRules = PlotRules {},
  share: Percent = 0,
  share_by: Basis = :number,
}

pub type Classes = List<PlotClass> where have_own_ids(it) and have_own_names(it)

pub PlotRules is Json
pub Basis is Json
pub PlotClass is Json

fn have_own_ids(classes: [PlotClass]) -> Bool {
  classes.all(class => classes.count(other => other.id == class.id) == 1)
}

fn have_own_names(classes: [PlotClass]) -> Bool {
  Set.of(classes.map(class => unicode.name_key(class.name)) + [unicode.name_key(general)]).size
    == classes.size + 1
}
