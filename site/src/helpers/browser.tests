// Helpers for the page tests, which work the page's controls and read back what it shows.
import test_tabs { BrowserTab, becomes_true, css, open_tab }
import ../rules/report { Outcome }
import ./logs { csv_of }

pub fn drop_text(tab: BrowserTab, name: Str, text: Str) { drop_bytes(tab, name, text.bytes) }

pub fn drop_bytes(tab: BrowserTab, name: Str, bytes: [u8]) {
  tab.add_file(name, "text/csv", bytes)
  tab.drop_files(css(".app"), [name])
  expect becomes_true(20s, () => not tab.is_visible("Reading the log…"))
}

pub fn open_log(lines: [Text]) -> BrowserTab {
  tab = open_tab("/")
  tab.resize(1400, 900)
  tab.set_reduced_motion(true)
  drop_text(tab, "week.csv", csv_of(lines))
  expect tab.is_visible("week.csv")
  tab
}

pub fn show_tab(tab: BrowserTab, name: Str) { tab.click(css("[role=tab]", showing: name)) }

pub fn headline(tab: BrowserTab) -> Text { tab.texts(css(".headline")).join("\n") }

pub data Legend {
  new_pages: Int = 0,
  seen_before: Int = 0,
  no_content: Int = 0,
  wasted: Int = 0,
  too_soon: Int = 0,
  dry_hours: Int = 0,
}

pub fn legend(tab: BrowserTab) -> Legend {
  items = tab.texts(css(".legend li"))
  expect items.size == 6
  Legend {
    new_pages: count_after("New page", items[0]),
    seen_before: count_after("Seen before", items[1]),
    no_content: count_after("No content", items[2]),
    wasted: count_after("Wasted in a trap", items[3]),
    too_soon: count_after("Too soon", items[4]),
    dry_hours: count_after("Dry hours", items[5]),
  }
}

fn count_after(label: Str, item: Str) -> Int {
  count = item.strip_prefix("{label} ")?.replace(",", "").to_int() else panic("a label and a count")
  expect item == "{label} {count.with_commas()}"
  count
}

// The stretch of time that the chart says it's showing.
pub fn period(tab: BrowserTab) -> Text { tab.texts(css(".period"))[0] }

// All the figures of a preview or the total on one line, with the fetches' share of the log.
pub fn cost(tab: BrowserTab, within: Str) -> Text {
  figures = tab.texts(css("{within} .figures dd"))
  if figures.is_empty() { return "no figures" }
  [fetches, share, pages, kinds, real, "with no copy left"] = figures else panic("six figures")
  percent = share.strip_suffix(" of the log") else panic("a share of the log")
  "{fetches} fetches ({percent}), {pages} pages ({kinds}), {real} real"
}

// Each listed burst's site, fetches and closest gap, which the tab's own count has to agree with.
pub fn bursts(tab: BrowserTab) -> List<Text> {
  (sites, cells) = (tab.texts(css("tbody .row-link")), tab.texts(css("tbody td:not(:first-child)")))
  expect tab.is_visible("Bursts {sites.size}")
  List.filled_by(sites.size, at => "{sites[at]} {cells[2 * at]} {cells[2 * at + 1]}")
}

// Each exclusion in the list, with its cap.
pub fn listed(tab: BrowserTab) -> List<Text> {
  (patterns, caps) = (tab.texts(css(".chosen .shape")), tab.texts(css(".chosen small")))
  List.filled_by(patterns.size, at => "{patterns[at]} {caps[at]}")
}

pub fn try_exclusion(tab: BrowserTab, pattern: Str, cap: Str) {
  tab.type("Pattern to exclude", pattern)
  tab.type("Cap", cap)
}

pub fn add_exclusion(tab: BrowserTab, pattern: Str, cap: Str) {
  try_exclusion(tab, pattern, cap)
  tab.click("Add this exclusion")
}

fn in_lane(site: Str, part: Str) -> Text { css("[aria-label='Fetches from {site}'] {part}") }

// The path that a part of a site's lane is drawn with.
pub fn drawing(tab: BrowserTab, site: Str, part: Str) -> Text {
  tab.attribute(in_lane(site, part), "d") else ""
}

// How many bars one layer of a site's lane has, of every outcome.
pub fn bar_count(tab: BrowserTab, site: Str, layer: Str) -> Int {
  Outcome.all
    .map(outcome => "{layer} .{outcome.name}")
    .filter(part => tab.count(in_lane(site, part)) > 0)
    .sum(part => drawing(tab, site, part).bytes.count(byte => byte == 'M'))
}

// The lines of the card that the pointer or the keys bring up.
pub fn readout(tab: BrowserTab) -> List<Text> { tab.texts(css(".readout p")) }
