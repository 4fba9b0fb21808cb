// The middle of the page: the main figures, and the plan that they come from.
import extra/zoomable { Zoomable }
import ../figures
import ../rules/areas { square_metre }
import ../rules/entrances { openings }
import ../session
import ./details { Details }
import ./difference { Difference }
import ./drawing { Drawing, Gate }
import ./grips { Grips }
import ./selection { Selection }

pub view Plan() {
  <section class="plan" aria-label="Plan">
    <Figures/>
    <div class="paper">
      <Zoomable label="Site plan" fills wheel_zooms>
        <Drawing
          id="plan"
          layout={session.layout}
          parcels={session.parcels}
          on.pick={session.pick(value)}
        >
          <Selection/>
          <Openings/>
          <Grips/>
        </Drawing>
      </Zoomable>
    </div>
    <Legend/>
    <Details/>
  </section>
}

// The entrance can be moved to any of these with a click. Its fields do the same for the keyboard.
view Openings() {
  site = session.layout.site()

  for index, entrance in openings(session.layout, session.parcels) key index {
    if entrance.gate(site) == session.layout.gate() { continue }
    <Gate
      role="presentation"
      class="opening"
      site={site}
      entrance={entrance}
      data-tip="Move the entrance here"
      on.click={session.change(it => it.entrance = entrance)}
    />
  }
}

view Figures() {
  totals = session.statement
  before = session.statement_before else totals

  <dl class="figures">
    <div class.danger={totals.passing_plots < totals.plot_count}>
      <dt>"Plots that pass"</dt>
      <dd>"{totals.passing_plots}" <small>" of {totals.plot_count}"</small></dd>
      <dd class="change"><Difference by={totals.passing_plots - before.passing_plots}/></dd>
    </div>
    <div>
      <dt>"Left for building"</dt>
      <dd>"{figures.whole_square_metres(totals.buildable)}" <small>" m²"</small></dd>
      <dd class="change">
        <Difference by={totals.buildable / square_metre - before.buildable / square_metre}/>
      </dd>
    </div>
    <div class.danger={not totals.has_enough_open_space()}>
      <dt>"Open space"</dt>
      <dd>{figures.open_space(totals)}</dd>
    </div>
    <div>
      <dt>"Under roads"</dt>
      <dd>{figures.percent(totals.roads, totals.site)}</dd>
    </div>
  </dl>
}

pub view Legend() {
  all = session.layout.requirements.classes

  <ul class="legend" aria-label="Legend">
    <li>
      <span class="swatch plot"></span>if all.is_empty() { "Plot" } else { "General plot" }
    </li>
    for class in all {
      <li><span class="swatch plot" data-class={class.id}></span>"{class.name} plot"</li>
    }
    <li><span class="swatch building"></span>"Left for building"</li>
    <li><span class="swatch park"></span>"Park"</li>
    <li><span class="swatch road"></span>"Connected road"</li>
    <li><span class="swatch fault"></span>"Fails a check"</li>
    <li><span class="swatch gate"></span>"Entrance"</li>
  </ul>
}
