// Steps and questions that the page tests share.
import json
import test_tabs { BrowserTab, css, open_blank_tab, open_tab, role }
import ./rules/examples { Example }
import ./rules/layout { Layout, as_json }

pub fn select(tab: BrowserTab, name: Str) { tab.click(css(".part-name", text: name)) }

pub fn click_piece(tab: BrowserTab, name: Str) { tab.click(css("#plan [data-name='{name}']")) }

// The x, y, width and height of a rectangle in the plan, in centimetres.
pub fn drawn(tab: BrowserTab, selector: Str) -> Text {
  ["x", "y", "width", "height"]
    .map(name => tab.attribute(css("#plan {selector}"), name) else "?")
    .join(" ")
}

pub fn figures_shown(tab: BrowserTab) -> List<Text> { tab.texts(css(".figures dd:not(.change)")) }

pub fn rows(tab: BrowserTab) -> List<Text> { tab.texts(css(".part-name")) }

pub fn enter(tab: BrowserTab, field: Str, text: Str) {
  tab.type(field, text)
  tab.press("enter")
}

pub fn start_from(tab: BrowserTab, example: Str) {
  tab.click("Start from")
  tab.click(example)
}

pub fn open_file(tab: BrowserTab, text: Str) {
  tab.add_file("layout.json", "application/json", text.bytes)
  tab.type(css("input[type=file]"), "layout.json")
}

pub fn opened(layout: Layout) -> BrowserTab {
  tab = open_tab("/")
  open_file(tab, as_json(layout))
  tab
}

// The page loads in a window that already has this size.
pub fn window_of(width: Int, height: Int, has_touch: Bool = false) -> BrowserTab {
  tab = open_blank_tab()
  if has_touch { tab.add_touch_screen() }
  tab.resize(width, height)
  tab.visit("/")
  tab
}

// The headings of the checks that fail, each followed by what's said under it.
pub fn unmet(tab: BrowserTab) -> List<Text> {
  tab.click(role(:tab, "Checks"))
  tab.texts(css(".unmet :is(.rule, .remark)"))
}

// The figure above the plan is in whole square metres, and these are exact.
pub fn schedule_totals(tab: BrowserTab) -> List<Text> {
  tab.click(role(:tab, "Schedule"))
  tab.texts(css(".schedule-totals :is(strong, span)"))
}

pub fn reason_for(tab: BrowserTab, name: Str) -> Text {
  click_piece(tab, name)
  tab.texts(css(".details p")).join(" ")
}

pub fn add_class(tab: BrowserTab, name: Str) {
  tab.click(role(:tab, "Site and rules"))
  enter(tab, "Name of a new class", name)
}

pub fn choose_step(tab: BrowserTab, centimetres: Int) {
  tab.click(role(:tab, "Site and rules"))
  tab.type("Setting-out step", "{centimetres} cm")
}

pub fn step_shown(tab: BrowserTab) -> Text {
  tab.click(role(:tab, "Site and rules"))
  tab.value("Setting-out step")
}

pub const keep_as_trial = "Keep this layout as a trial"

// It's empty until the layout has been changed.
pub fn stored_text(tab: BrowserTab) -> Text { tab.stored(:local, "layout") else "" }

// The layout that a reload would show.
pub fn stored_layout(tab: BrowserTab) -> Layout {
  text = stored_text(tab)
  if text.is_empty() { Example.township.layout() } else { json.decode<Layout>(text) }
}

// Lets something else fill Chromium's storage. The little that's left is less than any trial needs.
pub fn fill_storage(tab: BrowserTab) {
  make_room(tab)
  used = tab.stored_keys(:local).sum(key => key.size + (tab.stored(:local, key) else "").size)
  tab.store(:local, "filler", "x".repeat(5 * 1024 * 1024 - used - 300))
}

pub fn make_room(tab: BrowserTab) { tab.store(:local, "filler", none) }

// The first example with a wider main road. It's saved, but there's no room to keep it as a trial.
pub fn with_my_work() -> BrowserTab {
  tab = open_tab("/")
  select(tab, "Main Road")
  enter(tab, "Width", "14")
  enter(tab, "Title of the layout", "My work")
  tab.click(role(:tab, "Trials"))
  fill_storage(tab)
  tab
}

pub fn title(tab: BrowserTab) -> Text { tab.value(css(".title")) }

pub fn trials_listed(tab: BrowserTab) -> List<Text> { tab.texts(css(".trial h3")) }
