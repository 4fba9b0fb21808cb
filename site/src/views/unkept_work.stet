// The question that's asked before a layout replaces work that can't be kept as a trial.
import widgets/dialog
import ../files
import ../opening
import ../rules/layout { Layout }

pub view UnkeptWork(work: Layout) {
  name = if work.title.is_empty() { "Untitled layout" } else { work.title }

  // It stays open after a download, since the page can't tell that the file was saved.
  <dialog.AlertDialog class="unkept-work" aria-labelledby="unkept-work" on.close={opening.cancel()}>
    <h2 id="unkept-work">"“{name}” can't be kept"</h2>
    <p>
      "It couldn't be stored as a trial, so opening another layout would lose it. The browser's "
      "storage may be full. Save it as a file first, or cancel and delete some trials."
    </p>
    <footer>
      <button autofocus on.click={opening.cancel()}>"Cancel"</button>
      <button class="primary" on.click={files.save(work)}>"Save as a file"</button>
      <button class="danger" on.click={opening.open_anyway()}>"Open anyway"</button>
    </footer>
  </dialog.AlertDialog>
}
