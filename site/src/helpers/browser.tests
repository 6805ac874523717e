// Helpers for the page tests, which work the page's controls and read back what it shows.
import test_tabs { BrowserTab, becomes_true, css, open_tab }
import ../rules/report { Outcome }
import ./logs { csv_of }

pub fn drop_text(tab: BrowserTab, name: Str, text: Str) { drop_bytes(tab, name, text.bytes) }

pub fn drop_bytes(tab: BrowserTab, name: Str, bytes: [u8]) {
  tab.add_file(name, "text/csv", bytes)
  tab.drop_files(css(".app"), [name])
  expect becomes_true(20s, () => not tab.is_visible("Reading the log…"))
}

pub fn open_log(lines: [Text]) -> BrowserTab {
  tab = open_tab("/")
  tab.resize(1400, 900)
  tab.set_reduced_motion(true)
  drop_text(tab, "week.csv", csv_of(lines))
  expect tab.is_visible("week.csv")
  tab
}

// The stretch of time that the chart says it's showing.
pub fn period(tab: BrowserTab) -> Text { tab.texts(css(".period"))[0] }

pub fn figures(tab: BrowserTab, within: Str) -> List<Text> {
  tab.texts(css("{within} .figures dd"))
}

// The fetches, the pages and the real pages of a preview or the total, on one line.
pub fn cost(tab: BrowserTab, within: Str) -> Text {
  [fetches, _, pages, kinds, real, ..] = figures(tab, within) else return "no figures"
  "{fetches} fetches, {pages} pages ({kinds}), {real} real"
}

// Each exclusion in the list, with its cap.
pub fn listed(tab: BrowserTab) -> List<Text> {
  (patterns, caps) = (tab.texts(css(".chosen .shape")), tab.texts(css(".chosen small")))
  List.filled_by(patterns.size, at => "{patterns[at]} {caps[at]}")
}

pub fn try_exclusion(tab: BrowserTab, pattern: Str, cap: Str) {
  tab.type("Pattern to exclude", pattern)
  tab.type("Cap", cap)
}

pub fn add_exclusion(tab: BrowserTab, pattern: Str, cap: Str) {
  try_exclusion(tab, pattern, cap)
  tab.click("Add this exclusion")
}

// How many bars one layer of a site's lane has, of every outcome.
pub fn bar_count(tab: BrowserTab, site: Str, layer: Str) -> Int {
  Outcome.all.sum(outcome => {
    target = css("[aria-label='Fetches from {site}'] {layer} .{outcome.name}")
    path = if tab.count(target) == 0 { "" } else { tab.attribute(target, "d") else "" }
    path.bytes.count(byte => byte == 'M')
  })
}

pub fn show_tab(tab: BrowserTab, name: Str) { tab.click(css("[role=tab]", showing: name)) }
