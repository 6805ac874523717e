// What the page tests share: a small log whose every figure can be worked out by hand.
import test_tabs { BrowserTab, becomes_true, css, open_tab }
import ./rules/helpers { csv_of }
import ./rules/report { Outcome }

pub const calendar = `choir/cal/{n}`

// It runs for ten hours from the start of 1970, on three sites.
// - Hour 0 finds the choir's home page and its news.
// - From hour 1, its calendar has 48 days, 10 minutes apart. They're all the same empty page.
// - Day 2 links to a concert and day 3 to a fair, but the news links to the fair as well.
// - In hour 4, the concert leads to a soloist's site, where three workers pile in.
// - Hour 9 finds a blog, which is a seed of its own, and one of its links is dead.
pub fn small_log() -> List<Text> {
  days = List.filled_by(48, day => {
    from = if day == 0 { "choir/news" } else { "choir/cal/{day}" }
    "{3600 + day * 600} choir/cal/{day + 1} {from} empty"
  })

  days + [
    "0 choir/ - home",
    "60 choir/news choir/ news",
    "4500 choir/concert choir/cal/2 concert",
    "5100 choir/fair choir/cal/3 fair",
    "5160 choir/fair choir/news fair",
    "14500 solo/ choir/concert solo w1",
    "14500.4 solo/a solo/ a w2",
    "14501 solo/b solo/ b w3",
    "14503 solo/home solo/ solo w1",
    "35000 blog/ - blog",
    "36000 blog/dead blog/ -",
  ]
}

// The only link to b is logged as "http://b.example/". The crawler followed that page's redirect
// without logging it, and gave "https://b.example/" as the referrer of what it found there.
pub const redirect_log: List<Text> = [
  "0 a.example/ - f1",
  "10 a.example/links a.example/ f2",
  "20 http://b.example/ a.example/links f3",
  "30 b.example/one b.example/ f4",
  "40 b.example/two b.example/one f5",
]

pub fn drop_text(tab: BrowserTab, name: Str, text: Str) {
  tab.add_file(name, "text/csv", text.bytes)
  tab.drop_files(css(".app"), [name])
  expect becomes_true(20s, () => not tab.is_visible("Reading the log…"))
}

pub fn open_log(lines: [Text]) -> BrowserTab {
  tab = open_tab("/")
  tab.resize(1400, 900)
  tab.set_reduced_motion(true)
  drop_text(tab, "week.csv", csv_of(lines))
  expect tab.is_visible("week.csv")
  tab
}

// The stretch of time that the chart says it's showing.
pub fn period(tab: BrowserTab) -> Text { tab.texts(css(".period"))[0] }

pub fn figures(tab: BrowserTab, within: Str) -> List<Text> {
  tab.texts(css("{within} .figures dd"))
}

// How many bars one layer of a site's lane has, of every outcome.
pub fn bar_count(tab: BrowserTab, site: Str, layer: Str) -> Int {
  Outcome.all.sum(outcome => {
    target = css("[aria-label='Fetches from {site}'] {layer} .{outcome.name}")
    path = if tab.count(target) == 0 { "" } else { tab.attribute(target, "d") else "" }
    path.bytes.count(byte => byte == 'M')
  })
}

pub fn show_tab(tab: BrowserTab, name: Str) { tab.click(css("[role=tab]", showing: name)) }
