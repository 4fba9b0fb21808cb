// How the site's area is used.
import ../figures
import ../rules/statement { Statement }
import ../session
import ./class_tables { ClassStatement }

data Heading { key class: Literal, label: Text, area: Int, percent: Text }

fn headings_of(totals: Statement) -> List<Heading> {
  [
    heading_for("plot", "Plots", totals.plots, totals),
    heading_for("road", "Roads", totals.roads, totals),
    Heading { class: "park", label: "Parks", area: totals.parks, percent: figures.parks(totals) },
    heading_for("fault", "Not assigned", totals.unassigned, totals),
  ]
}

fn heading_for(class: Literal, label: Str, area: Int, totals: Statement) -> Heading {
  Heading { class, label, area, percent: figures.percent(area, totals.site) }
}

pub view AreaStatement(totals: Statement) {
  headings = headings_of(totals).filter(heading => heading.area > 0)

  <div class="area-bar" aria-hidden="true">
    for heading in headings {
      <span
        class="swatch {heading.class}"
        style.width="{F64(heading.area) * 100.0 / F64(totals.site)}%"
      ></span>
    }
  </div>
  <dl class="areas">
    for heading in headings {
      <Area area={heading.area} percent={heading.percent}>
        <span class="swatch {heading.class}"></span>{heading.label}
      </Area>
    }
    <Area area={totals.site} percent="100.0%">"Whole site"</Area>
  </dl>
  if session.layout.requirements.has_classes() { <ClassStatement/> }
}

view Area(area: Int, percent: Str, children: view()) {
  <div>
    <dt>children()</dt>
    <dd>"{figures.square_metres(area)} m²"</dd>
    <dd class="muted">{percent}</dd>
  </div>
}
