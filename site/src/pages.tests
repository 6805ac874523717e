// What the page tests share: a small log whose every figure can be worked out by hand.
import test_tabs { BrowserTab, becomes_true, css, open_tab }
import ./rules/helpers { csv_of }
import ./rules/report { Outcome }

pub const calendar = `choir/cal/{n}`

// It runs for ten hours from the start of 1970, on three sites.
// - Hour 0 finds the choir's home page and its news.
// - From hour 1, its calendar has 48 days, 10 minutes apart. They're all the same empty page.
// - Day 2 links to a concert and day 3 to a fair, but the news links to the fair as well.
// - In hour 4, the concert leads to a soloist's site, where three workers pile in.
// - Hour 9 finds a blog, which is a seed of its own, and one of its links is dead.
pub fn small_log() -> List<Text> {
  days = List.filled_by(48, day => {
    from = if day == 0 { "choir/news" } else { "choir/cal/{day}" }
    "{3600 + day * 600} choir/cal/{day + 1} {from} empty"
  })

  days + [
    "0 choir/ - home",
    "60 choir/news choir/ news",
    "4500 choir/concert choir/cal/2 concert",
    "5100 choir/fair choir/cal/3 fair",
    "5160 choir/fair choir/news fair",
    "14500 solo/ choir/concert solo w1",
    "14500.4 solo/a solo/ a w2",
    "14501 solo/b solo/ b w3",
    "14503 solo/home solo/ solo w1",
    "35000 blog/ - blog",
    "36000 blog/dead blog/ -",
  ]
}

// The only link to b is logged as "http://b.example/". The crawler followed that page's redirect
// without logging it, and gave "https://b.example/" as the referrer of what it found there.
pub const redirect_log: List<Text> = [
  "0 a.example/ - f1",
  "10 a.example/links a.example/ f2",
  "20 http://b.example/ a.example/links f3",
  "30 b.example/one b.example/ f4",
  "40 b.example/two b.example/one f5",
]

pub const short_calendar = `a.example/cal/{n}`

// Five days, of which the first has two spellings, the third no content and the fourth a gig.
pub const gig_log: List<Text> = [
  "0 a.example/ - f1",
  "10 a.example/cal/1 a.example/ empty",
  "20 a.example/cal/2 a.example/cal/1 empty",
  "30 http://www.a.example/cal/1 a.example/cal/2 empty",
  "40 a.example/cal/3 a.example/cal/2 -",
  "50 a.example/cal/4 a.example/cal/2 empty",
  "60 a.example/gig a.example/cal/4 f2",
  "70 a.example/cal/5 a.example/cal/4 empty",
  "80 a.example/cal/1 a.example/ empty",
]

// A seed, and 60 pages in a folder that it links to. All but the first few are copies of the seed.
pub fn folder_log(folder: Str, real_pages: Int) -> List<Text> {
  pages = List.filled_by(60, at => {
    fingerprint = if at < real_pages { "g{at}" } else { "f" }
    "{1_791_190_805 + 5 * at} a.example/{folder}/{at + 1} a.example/ {fingerprint}"
  })

  ["1791190800 a.example/ - f"] + pages
}

pub fn drop_text(tab: BrowserTab, name: Str, text: Str) { drop_bytes(tab, name, text.bytes) }

pub fn drop_bytes(tab: BrowserTab, name: Str, bytes: [u8]) {
  tab.add_file(name, "text/csv", bytes)
  tab.drop_files(css(".app"), [name])
  expect becomes_true(20s, () => not tab.is_visible("Reading the log…"))
}

pub const sample_calendar = `stjudes-choir.example/calendar/{n}/{n}/{n}`

pub fn open_log(lines: [Text]) -> BrowserTab {
  tab = open_tab("/")
  tab.resize(1400, 900)
  tab.set_reduced_motion(true)
  drop_text(tab, "week.csv", csv_of(lines))
  expect tab.is_visible("week.csv")
  tab
}

// The stretch of time that the chart says it's showing.
pub fn period(tab: BrowserTab) -> Text { tab.texts(css(".period"))[0] }

pub fn figures(tab: BrowserTab, within: Str) -> List<Text> {
  tab.texts(css("{within} .figures dd"))
}

// The fetches, the pages and the real pages of a preview or the total, on one line.
pub fn cost(tab: BrowserTab, within: Str) -> Text {
  [fetches, _, pages, kinds, real, ..] = figures(tab, within) else return "no figures"
  "{fetches} fetches, {pages} pages ({kinds}), {real} real"
}

// Each exclusion in the list, with its cap.
pub fn listed(tab: BrowserTab) -> List<Text> {
  (patterns, caps) = (tab.texts(css(".chosen .shape")), tab.texts(css(".chosen small")))
  List.filled_by(patterns.size, at => "{patterns[at]} {caps[at]}")
}

pub fn try_exclusion(tab: BrowserTab, pattern: Str, cap: Str) {
  tab.type("Pattern to exclude", pattern)
  tab.type("Cap", cap)
}

pub fn add_exclusion(tab: BrowserTab, pattern: Str, cap: Str) {
  try_exclusion(tab, pattern, cap)
  tab.click("Add this exclusion")
}

// How many bars one layer of a site's lane has, of every outcome.
pub fn bar_count(tab: BrowserTab, site: Str, layer: Str) -> Int {
  Outcome.all.sum(outcome => {
    target = css("[aria-label='Fetches from {site}'] {layer} .{outcome.name}")
    path = if tab.count(target) == 0 { "" } else { tab.attribute(target, "d") else "" }
    path.bytes.count(byte => byte == 'M')
  })
}

pub fn show_tab(tab: BrowserTab, name: Str) { tab.click(css("[role=tab]", showing: name)) }
