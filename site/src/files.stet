// Saving a layout as a file, to keep or to pass to a colleague, and opening one.
import browser
import json
import widgets/toasts
import ./opening
import ./rules/layout { Layout, as_json }
import ./rules/outline { numbered }
import ./words

pub fn save(layout: Layout) {
  text = json.pretty(as_json(layout))
  Files.download(File([text], words.file_name(layout.title, "json")))
}

pub action open(file: File) {
  queue if running

  text = await Files.read_text(file) else ""
  layout = json.decode_saved<Layout>(text) catch _ {
    return toasts.show("That file isn't a layout that this page can read.", kind: :error)
  }

  opening.open(Layout { ..layout, outline: numbered(layout.outline) })
}
