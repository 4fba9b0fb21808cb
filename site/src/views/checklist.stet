// The checks, with those that fail first, and the pieces that fail them.
import icons { Icon }
import ../findings
import ../rules/checks { Check, Outcome, check_for }
import ../rules/entrances { nearest_opening }
import ../session
import ../words

// A check names this many pieces. The plan shows them all.
const most_named = 40

// `on.pick` comes after a piece has been picked from the list.
pub view Checklist(on.pick) {
  <ul class="checklist" aria-label="Checks">
    for outcome in session.outcomes.sorted_by(it => it.is_met) {
      <CheckRow outcome={outcome} on.pick={on.pick()}/>
    }
  </ul>
}

view CheckRow(outcome: Outcome, on.pick) {
  named = outcome.failing[..min(outcome.failing.size, most_named)]
  names = words.names_of(
    named.filter_map(index => copy session.parcels.get(index)),
    session.layout.outline,
  )

  <li class.unmet={not outcome.is_met}>
    <span
      class={if outcome.is_met { "success" } else { "danger" }}
      role="img"
      aria-label={if outcome.is_met { "Met" } else { "Not met" }}
    >
      <Icon name={if outcome.is_met { icons.circle_check } else { icons.circle_x }}/>
    </span>
    <div>
      <p class="rule">{findings.rule(outcome.check, session.layout.requirements)}</p>
      if findings.remark(
        outcome.check, outcome.is_met, session.layout, session.parcels, session.statement,
      ) is some(remark) {
        <p class="remark">{remark}</p>
      }
      if outcome.check == :entrance and not outcome.is_met { <MendEntrance/> }
      <div class="culprits">
        for at, name in names key named[at] {
          <Culprit index={named[at]} name={name} check={outcome.check} on.pick={on.pick()}/>
        }
        if outcome.failing.size > most_named {
          <span class="remark">"and {outcome.failing.size - most_named} more"</span>
        }
      </div>
    </div>
  </li>
}

view MendEntrance() {
  entrance = nearest_opening(session.layout, session.parcels) else return

  <button class="link" on.click={session.change(it => it.entrance = entrance)}>
    "Move it to the nearest road"
  </button>
}

view Culprit(index: Size, name: Str, check: Check, on.pick) {
  fn pick() {
    session.pick(index)
    on.pick()
  }

  parcel = session.parcels.get(index) else return
  why = parcel.faults
    .filter(fault => check_for(parcel.piece.land, fault) == check)
    .map(fault => findings.explain_fault(fault, parcel, session.parcels, session.layout))
    .join(" ")

  if parcel.piece.is_used_as(:plot) {
    <button class="plain plot-number" aria-label={name} data-tip={why} on.click={pick()}>
      "{parcel.number}"
    </button>
  } else {
    <p class="remark">
      <button class="link" on.click={pick()}>{name}</button>": {why}"
    </p>
  }
}
