// How the site's area is used.
import ../figures
import ../rules/statement { Statement }

data Heading { key class: Literal, label: Text, area: Int }

pub view AreaStatement(totals: Statement) {
  headings = [
    Heading { class: "plot", label: "Plots", area: totals.plots },
    Heading { class: "road", label: "Roads", area: totals.roads },
    Heading { class: "park", label: "Parks", area: totals.parks },
    Heading { class: "fault", label: "Not assigned", area: totals.unassigned },
  ].filter(heading => heading.area > 0)

  <div class="area-bar" aria-hidden="true">
    for heading in headings {
      <span
        class="swatch {heading.class}"
        style.width="{F64(heading.area) * 100.0 / F64(totals.site)}%"
      ></span>
    }
  </div>
  <dl class="areas">
    for heading in headings {
      <Area area={heading.area} site={totals.site}>
        <span class="swatch {heading.class}"></span>{heading.label}
      </Area>
    }
    <Area area={totals.site} site={totals.site}>"Whole site"</Area>
  </dl>
}

view Area(area: Int, site: Int, children: view()) {
  <div>
    <dt>children()</dt>
    <dd>"{figures.square_metres(area)} m²"</dd>
    <dd class="muted">{figures.percent(area, site)}</dd>
  </div>
}
