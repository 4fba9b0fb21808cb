// Layouts that have been kept to compare, and to go back to.
import json { Json }
import storage
import widgets/toasts
import ./rules/examples { is_an_example }
import ./rules/layout { Layout }
import ./rules/requirements { Requirements }

const likely_cause = "The browser's storage may be full."

pub data Trial { key number: Int, layout: Layout }
pub Trial is Json

// A number is never used twice, so a deleted trial can be put back whatever was kept since.
data Kept { trials: List<Trial> = [], last_number: Int = 0 }
Kept is Json

// A slot goes on showing a value that it has failed to save. So the trials are saved through one
// slot and read through another, which only ever has what's stored.
live writer = storage.slot("trials", Kept {}, to_text: as_json, shows_notice: false)
live kept = storage.slot("trials", Kept {}, to_text: as_json)

pub live all = @kept.value.trials

task report_unreadable {
  run while @kept.is_unreadable

  toasts.show(
    "The trials that were saved in this browser can't be read.",
    kind: :error,
    duration: 0s,
  )
}

fn as_json(value: Kept) -> Text {
  json.encode_deep(value) catch _ { panic("an outline is only a few levels deep") }
}

// Returns false, and changes nothing, if the change can't be stored.
fn store(make_change: pure fn(edit Kept)) -> Bool {
  @kept.read_again()
  var next = copy @kept.value
  make_change(edit next)
  @writer.set(next)
  @kept.read_again()
  not @writer.has_failed
}

fn add(layout: Layout) -> Bool {
  store(it => {
    it.last_number += 1
    it.trials.push(Trial { number: it.last_number, layout })
  })
}

pub fn keep(layout: Layout) {
  if not add(layout) {
    toasts.show("This layout couldn't be kept as a trial. {likely_cause}", kind: :error)
  }
}

pub fn has(layout: Layout) -> Bool { @all.any(trial => trial.layout == layout) }

// Undo doesn't outlast a reload, so work that's about to be replaced is kept here. Returns false if
// it would be lost all the same.
pub fn keep_if_lost(layout: Layout, replacement: Layout) -> Bool {
  loses_requirements = not [replacement.requirements, Requirements {}].has(layout.requirements)
  has_work = loses_requirements or not is_an_example(layout)
  if not has_work or layout == replacement or has(layout) { return true }
  if not add(layout) { return false }
  toasts.show("The layout that was open is kept as trial {@kept.value.last_number}.")
  true
}

pub action delete(trial: Trial) {
  overlap if running

  if not store(it => it.trials.retain(other => other.number != trial.number)) {
    return toasts.show("Trial {trial.number} couldn't be deleted.", kind: :error)
  }

  if not await toasts.show_with_button("Trial {trial.number} was deleted.", "Put it back") {
    return
  }

  // This is the trial's only copy, so the offer stands while the planner makes room.
  while not put_back(trial) {
    notice = "Trial {trial.number} couldn't be put back. {likely_cause}"
    if not await toasts.show_with_button(notice, "Try again", kind: :error, duration: 0s) { return }
  }
}

fn put_back(trial: Trial) -> Bool {
  store(it => {
    it.trials.push(trial)
    it.trials.sort_by(other => other.number)
  })
}
