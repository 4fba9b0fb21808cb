// The layout as it's saved in the browser, where every tab shares it.
import json
import storage
import widgets/toasts
import ./rules/examples { Example }
import ./rules/layout { Layout, as_json }

pub const key = "layout"

// A slot follows what other tabs save. But once a save has failed, it holds on to this tab's layout
// until one succeeds.
live slot = storage.slot(key, Example.township.layout(), to_text: as_json)

pub live value = @slot.value

// What the slot held when this tab last saved or caught up.
var last_seen: Layout? = @slot.found

// What another tab saved while the slot wasn't following.
var missed_text: Text? = none

task report_unreadable {
  run while @slot.is_unreadable

  toasts.show(
    "The layout that was saved in this browser can't be read, so this is an example.",
    kind: :error,
    duration: 0s,
  )
}

pub fn set(layout: Layout) {
  @slot.set(layout)
  @last_seen = @slot.found
}

// Takes note of what another tab has saved, and returns whether that has replaced this tab's
// layout.
pub fn catch_up() -> Bool {
  if @slot.has_failed {
    @missed_text = Storage.get(:local, key)
    return false
  }

  @missed_text = none
  @slot.read_again()
  replace(edit @last_seen, @slot.found) != @slot.found
}

// The layouts that the next save would take the place of: this tab's, and any that it has missed.
pub fn at_stake() -> List<Layout> {
  var all = List.filled(1, @slot.value)
  if @missed_text is some(text) and Storage.get(:local, key) == text {
    if json.try_decode<Layout>(text) is some(missed) { all.push(missed) }
  }

  all
}
