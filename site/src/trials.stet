// Layouts that have been kept to compare, and to go back to.
import json { Json }
import storage
import widgets/toasts
import ./rules/examples { is_an_example }
import ./rules/layout { Layout, Requirements }

pub data Trial { key number: Int, layout: Layout }
pub Trial is Json

// A number is never used twice, so a deleted trial can be put back whatever was kept since.
data Kept { trials: List<Trial> = [], last_number: Int = 0 }
Kept is Json

live kept = storage.slot("trials", Kept {}, to_text: as_json)

pub live all = @kept.value.trials

task report_unreadable {
  run while @kept.is_unreadable

  toasts.show(
    "The trials that were saved in this browser can't be read.",
    kind: :error,
    duration: 0s,
  )
}

fn as_json(value: Kept) -> Text {
  json.encode_deep(value) catch _ { panic("an outline is only a few levels deep") }
}

pub fn keep(layout: Layout) {
  @kept.change(it => {
    it.last_number += 1
    it.trials.push(Trial { number: it.last_number, layout })
  })
}

pub fn has(layout: Layout) -> Bool { @all.any(trial => trial.layout == layout) }

// Undo doesn't outlast a reload, so work that's about to be replaced is kept here.
pub fn keep_if_lost(layout: Layout, replacement: Layout) {
  loses_requirements = not [replacement.requirements, Requirements {}].has(layout.requirements)
  has_work = loses_requirements or not is_an_example(layout)
  if not has_work or layout == replacement or has(layout) { return }
  keep(layout)
  if not @kept.has_failed {
    toasts.show("The layout that was open is kept as trial {@kept.value.last_number}.")
  }
}

pub action delete(trial: Trial) {
  overlap if running

  @kept.change(it => it.trials.retain(other => other.number != trial.number))
  if await toasts.show_with_button("Trial {trial.number} was deleted.", "Put it back") {
    @kept.change(it => {
      it.trials.push(trial)
      it.trials.sort_by(other => other.number)
    })
  }
}
