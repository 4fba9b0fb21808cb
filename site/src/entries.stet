// A field reports what's typed only at Enter, or as the focus leaves it. One that's removed first
// never does, so whatever may remove a field finishes its entry here.
import browser

pub fn finish() {
  document.query_selector("input:focus")?.blur()
  await next_draw()
}

task finish_on_leaving {
  loop {
    await Window.wait_for(["pagehide"])
    await finish()
  }
}
