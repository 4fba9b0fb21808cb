// The trials that have been kept, each beside the layout that's open.
import icons { Icon }
import ../figures
import ../opening
import ../rules/areas { square_metre }
import ../rules/checks { checklist }
import ../rules/geometry { Rect }
import ../rules/parcel { Parcel }
import ../rules/statement { statement_of }
import ../rules/survey { survey }
import ../session
import ../trials { Trial }
import ./difference { Difference }
import ./shapes { Box }

pub view Trials() {
  is_kept = trials.has(session.layout)

  <button class="primary" disabled={is_kept} on.click={trials.keep(session.layout)}>
    <Icon name={icons.bookmark_plus}/>
    if is_kept { "This layout is kept" } else { "Keep this layout as a trial" }
  </button>
  if trials.all.is_empty() {
    <p class="empty">
      "Keep a layout before you try something else. It stays here, with how it compares to the one "
      "that you're working on."
    </p>
  } else {
    <ul class="trials" tabindex="-1">
      for trial in trials.all.reversed() { <TrialCard trial={trial}/> }
    </ul>
    <p class="note">"A figure in brackets is how far that trial is from the layout that's open."</p>
  }
}

view TrialCard(trial: Trial) {
  live parcels = survey(trial.layout)
  live totals = statement_of(trial.layout, @parcels)
  live unmet = checklist(trial.layout, @parcels, @totals).count(outcome => not outcome.is_met)

  now = session.statement

  <li>
    <Thumbnail site={trial.layout.site()} parcels={@parcels}/>
    <div class="trial">
      <h3>"{trial.number}. {trial.layout.title}"</h3>
      <p>
        "{@totals.passing_plots} of {@totals.plot_count} plots pass"
        <Difference by={@totals.passing_plots - now.passing_plots}/>
      </p>
      <p>
        "{figures.whole_square_metres(@totals.buildable)} m² to build"
        <Difference by={@totals.buildable / square_metre - now.buildable / square_metre}/>
      </p>
      <p>"{figures.open_space(@totals)} open space"</p>
      <p class={if @unmet == 0 { "success" } else { "danger" }}>
        if @unmet == 0 {
          "Meets its requirements"
        } else {
          "Fails {@unmet.with_noun("check", "checks")}"
        }
      </p>
      if trial.layout.requirements != session.layout.requirements {
        <p class="warning">
          "It was kept with other requirements, and these figures follow those."
        </p>
      }
      <div class="tools">
        <button
          class="small"
          aria-label="Open trial {trial.number}"
          disabled={trial.layout == session.layout}
          on.click={opening.open(trial.layout)}
        >
          "Open"
        </button>
        <button
          class="small ghost"
          aria-label="Delete trial {trial.number}"
          on.click={trials.delete(trial)}
        >
          "Delete"
        </button>
      </div>
    </div>
  </li>
}

view Thumbnail(site: Rect, parcels: [Parcel]) {
  <svg
    class="drawing thumbnail"
    viewBox="0 0 {site.x.length()} {site.y.length()}"
    aria-hidden="true"
  >
    for index, parcel in parcels key index {
      <g
        class.fails={not parcel.passes()}
        class.connected={parcel.is_connected()}
        data-class={parcel.piece.class}
      >
        if parcel.piece.land is :used(use) {
          <Box of={parcel.piece.rect} class="land {use.name}"/>
        } else {
          <Box of={parcel.piece.rect} class="land unassigned"/>
        }
      </g>
    }
  </svg>
}
