import test_tabs { BrowserTab, becomes_true, css, wait }
import ../helpers/browser {
  Legend, add_exclusion, cost, drop_text, headline, legend, open_log, period, show_tab,
  try_exclusion,
}
import ../helpers/logs {
  calendar, calendar_log, chain, csv_of, fingerprints, redirect_log, short_calendar, small_log,
}

with test_tabs

test "the families are listed with their counts, and a search outlasts a look at one" {
  tab = open_log(small_log())
  expect tab.count(css("tbody tr")) == 11
  expect tab.texts(css("tbody .shape"))[..2] == [`/cal/{n}`, "/fair"]
  expect tab.texts(css("tbody td:not(:first-child)"))[..4] == ["48", "1", "2", "1"]
  expect tab.texts(css("tbody .verdict")) == ["Trap"]
  tab.type("Search the families", "trap")
  expect becomes_true(2s, () => tab.count(css("tbody tr")) == 1)
  tab.click(calendar)
  expect tab.is_focused(css("#family-title"))
  tab.click("All families")
  expect tab.count(css("tbody tr")) == 1 and tab.is_focused(calendar)
}

test "a trap shows its evidence, and the trail to its first link" {
  tab = open_log(small_log())
  tab.click(calendar)
  expect tab.texts(css(".finding")) == [
    "48 fetches of 48 addresses found 1 new page. "
      + "Its addresses kept multiplying while new content dried up.",
  ]
  expect tab.texts(css(".quarters b")) == ["12", "1", "12", "0", "12", "0", "12", "0"]
  expect tab.texts(css(".trail .address")) == ["choir/", "choir/news", "choir/cal/1"]
  expect tab.texts(css(".trail small")) == [
    "Thu 1 Jan 00:00 · a seed",
    "Thu 1 Jan 00:01",
    "Thu 1 Jan 01:00 · the first link into the family",
  ]
  tab.click("Thu 1 Jan 01:00")
  expect period(tab) == "Thu 1 Jan 00:57 – 01:03"
}

// The log begins in mid-crawl, and the page that led to the calendar is only revisited later.
test "a trail doesn't go by a fetch that came after the link" {
  revisit = each("7200 a/old a/ old", "7200 a/old - old")
  tab = open_log(["60 a/cal/1 a/old empty", "3600 a/ - home", revisit])
  tab.click(`a/cal/{n}`)
  expect tab.texts(css(".trail .address")) == ["a/old", "a/cal/1"]
  expect tab.texts(css(".trail small"))[0] == "No earlier fetch in this log"
}

test "a trail goes on through an assumed redirect, and spells out both of its ends" {
  (lines, note) = each(
    (redirect_log, "By an assumed redirect"),
    (redirect_log + ["25 b.example/ - f3"], "Thu 1 Jan 00:00 · by an assumed redirect"),
  )
  tab = open_log(lines)
  tab.click("b.example/two")
  expect tab.texts(css(".trail .address")) == [
    "a.example/",
    "a.example/links",
    "http://b.example/",
    "https://b.example/",
    "b.example/one",
    "b.example/two",
  ]
  expect tab.texts(css(".trail small")) == [
    "Thu 1 Jan 00:00 · a seed",
    "Thu 1 Jan 00:00",
    "Thu 1 Jan 00:00",
    note,
    "Thu 1 Jan 00:00",
    "Thu 1 Jan 00:00 · the first link into the family",
  ]
}

// https://b/ is an entrance, since it's named before any fetch of its address.
test "a trail doesn't call a page a seed if another spelling was fetched first" {
  tab = open_log(["0 b/x b/ x", "60 http://b/ b/x home", "120 b/ - home", "180 b/y b/ y"])
  tab.click("b/y")
  expect tab.texts(css(".trail .address")) == ["b/", "b/y"]
  expect tab.texts(css(".trail small"))[0] == "Thu 1 Jan 00:02 · a revisit with no referrer"
}

test "a trail says so if its assumed redirect would go round in a circle" {
  tab = open_log(["0 http://b/ b/x home", "0 b/ - home", "0 b/x b/ x"])
  tab.click("b/")
  expect tab.texts(css(".trail small")) == ["Thu 1 Jan 00:00 · the log goes round in a circle here"]
}

test "a long trail is folded in the middle" {
  tab = open_log(small_log())
  tab.click("solo/a")
  expect tab.texts(css(".trail .address"))
    == ["choir/", "choir/news", "choir/cal/1", "choir/concert", "solo/", "solo/a"]
  tab.click("1 more link")
  expect tab.texts(css(".trail .address"))[2..5] == ["choir/cal/1", "choir/cal/2", "choir/concert"]
}

test "a trail of any length is drawn only as far as it's scrolled" {
  tab = open_log(chain("a/cal", 2000, "a/cal/0") + ["2000 a/concert a/cal/2000 concert"])
  tab.click("a/concert")
  tab.click("1,996 more links")
  expect tab.texts(css(".trail .address"))[2..5] == ["a/cal/2", "a/cal/3", "a/cal/4"]
  expect tab.count(css(".trail .address")) < 200
  tab.scroll_by(css(".panel"), 0.0, 1_000_000.0)
  expect becomes_true(5s, () => tab.texts(css(".trail .end-of-trail .address")) == ["a/concert"])
}

test "opening another log closes the family" {
  tab = open_log(small_log())
  tab.click(calendar)
  drop_text(tab, "other.csv", csv_of(["1 a/x elsewhere/ f"]))
  tab.click("a/x")
  expect tab.texts(css(".trail small"))[0] == "No earlier fetch in this log"
}

test "a trap is listed above a busier family, and its refetches aren't new addresses" {
  days = List.filled_by(80, number => "{number} a/cal/{number / 2} - empty")
  posts = List.filled_by(90, number => "{number} a/post/{number} - post{number}")
  tab = open_log(posts + days)
  expect tab.texts(css("tbody .verdict")) == ["Trap", "Finding pages"]
  tab.click(`a/cal/{n}`)
  expect tab.texts(css(".finding"))[0].starts_with("80 fetches of 40 addresses found 1 new page.")
  expect tab.texts(css(".quarters b")) == ["10", "1", "10", "0", "10", "0", "10", "0"]
}

// A home page, and a folder whose addresses are each fetched twice, under different spellings.
fn spelled_twice(
  folder: Str,
  count: Size,
  times_of: fn(Int) -> (Int, Int),
  fingerprint_of: fn(Int) -> Text,
) -> List<Text> {
  start = 1_791_158_400
  var lines: List<Text> = ["{start} a.example/ - home"]
  for n in 1..=count {
    (first, second) = times_of(n)
    rest = "a.example/{folder}/{n} a.example/ {fingerprint_of(n)}"
    lines.push("{start + first} https://{rest}")
    lines.push("{start + second} http://www.{rest}")
  }

  lines
}

test "a finished blog that's fetched again under another spelling is no trap" {
  tab = open_log(spelled_twice("post", 30, n => (10 * n, 300 + 10 * n), n => "p{n}"))
  expect headline(tab) == "61 fetches in 10 min found 31 new pages. No traps were found."
  expect legend(tab) == Legend { new_pages: 31, seen_before: 30 }
  tab.click(`a.example/post/{n}`)
  expect tab.texts(css(".family .verdict")) == ["Little new"]
  expect tab.texts(css(".finding"))[0].starts_with("60 fetches of 30 addresses found 30 new pages.")
  expect tab.texts(css(".quarters b")) == ["15", "15", "15", "15", "0", "0", "0", "0"]
  expect cost(tab, ".preview") == "60 fetches (98%), 60 pages (60 matched, 0 stranded), 30 real"
}

test "a calendar under two spellings is judged by its days" {
  (days, label, bar, wasted) = each((40, "Trap", "10", 79), (36, "Little new", "9", 0))
  tab = open_log(spelled_twice("cal", days, n => (20 * n, 20 * n + 10), _ => "empty"))
  expect legend(tab).wasted == wasted
  tab.click(`a.example/cal/{n}`)
  expect tab.texts(css(".family .verdict")) == [label]
  expect tab.texts(css(".finding"))[0].starts_with("{2 * days} fetches of {days} addresses")
  expect tab.texts(css(".quarters b")) == [bar, "1", bar, "0", bar, "0", bar, "0"]
}

// 1,000 pages that each link to the next. After the first few, they're all one empty page.
fn drying_log(own: Int) -> List<Text> {
  chain(
    "a.example/p",
    1000,
    "-",
    start: 1_791_190_800,
    seconds_apart: 5,
    first: fingerprints("p", own),
  )
}

// The empty page is new once, so 774 pages of their own leave 25 new ones in the last 250 fetches.
test "a family that has dried up isn't said to have gone on bringing new pages" {
  set_time_limit(2m)
  tab = open_log(small_log())
  for (own, label, last_pages) in [
    (560, "Little new", "0"),
    (774, "Little new", "25"),
    (775, "Finding pages", "26"),
    (500, "Trap", "0"),
  ] {
    drop_text(tab, "{own}.csv", csv_of(drying_log(own)))
    tab.click(`a.example/p/{n}`)
    expect tab.texts(css(".family .verdict")) == [label]
    expect tab.texts(css(".quarters b")).last() == last_pages
    expect tab.has_text(css(".finding"), "went on bringing new pages") == (own == 775)
  }
}

fn draft(tab: BrowserTab) -> (Text, Text) { (tab.value("Pattern to exclude"), tab.value("Cap")) }

test "what's typed under a family lasts while it's open, and the chart fills in the chosen cap" {
  narrower = `a.example/cal/1{n}`
  tab = open_log(calendar_log())
  tab.click(short_calendar)
  tab.click("Add this exclusion")
  tab.type("Cap", "4")
  expect cost(tab, ".preview") == "56 fetches (92%), 56 pages (56 matched, 0 stranded), 0 real"
  expect tab.is_visible("This replaces its outright exclusion.")
  try_exclusion(tab, narrower, "9")
  show_tab(tab, "Exclusions")
  add_exclusion(tab, narrower, "3")
  show_tab(tab, "Families")
  expect draft(tab) == (narrower, "9")
  show_tab(tab, "Exclusions")
  tab.click(css("[aria-label='Fetches from a.example']"))
  wait(1s)
  expect tab.is_focused(css("#family-title")) and draft(tab) == (narrower, "3")
  tab.click("All families")
  tab.click(short_calendar)
  expect draft(tab) == (short_calendar, "")
}

// A seed, and this many pages that brought no content.
fn empty_handed_log(count: Size) -> List<Text> {
  calendar_log()[..1]
    + chain("a.example/p", count, "a.example/", start: 1_791_190_805, seconds_apart: 5, rest: "-")
}

test "a family of 39 fetches is too few to tell, and only says so once it's opened" {
  tab = open_log(empty_handed_log(39))
  expect tab.count(css("tbody .verdict")) == 0
  tab.click(`a.example/p/{n}`)
  expect tab.texts(css(".family .verdict")) == ["Too few to tell"]
  expect tab.texts(css(".finding"))
    == ["39 fetches of 39 addresses found 0 new pages. It has too few fetches to judge."]
  expect tab.count(css(".quarters")) == 0
}

test "a family of 40 fetches that brought nothing is marked “No content”" {
  tab = open_log(empty_handed_log(40))
  expect tab.texts(css("tbody .verdict")) == ["No content"]
  tab.click(`a.example/p/{n}`)
  expect tab.texts(css(".family .verdict")) == ["No content"]
  expect tab.texts(css(".finding")) == [
    "40 fetches of 40 addresses found 0 new pages. Most of its later fetches brought no content. "
      + "That may be an outage, so it isn't called a trap.",
  ]
  expect tab.texts(css(".quarters b")) == List.filled(8, "0")
}
