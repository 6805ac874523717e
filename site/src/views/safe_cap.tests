// The safe cap that a preview gives.
import test_tabs { BrowserTab, css, open_tab }
import ../helpers/browser { add_exclusion, cost, open_log, show_tab, try_exclusion }
import ../helpers/logs { gig_log, sample_calendar, short_calendar }

with test_tabs

const button = "Use the safe cap"

fn advice(tab: BrowserTab) -> Text { tab.texts(css(".safe-cap p")).join("") }

fn cost_with(tab: BrowserTab, cap: Str) -> Text {
  tab.type("Cap", cap)
  cost(tab, ".preview")
}

test "the sample's calendar has a safe cap, and its diary has none that saves a fetch" {
  set_time_limit(2m)
  tab = open_tab("/")
  tab.click(sample_calendar)
  expect cost(tab, ".preview")
    == "7,431 fetches (38%), 7,431 pages (7,400 matched, 31 stranded), 44 real"
  expect advice(tab) == "The safe cap is 343, and saves 7,057 fetches."
  tab.click(button)
  expect tab.value("Cap") == "343" and tab.is_visible("Add this exclusion")
  expect cost(tab, ".preview")
    == "7,057 fetches (36%), 7,057 pages (7,057 matched, 0 stranded), 0 real"
  expect cost_with(tab, "342")
    == "7,059 fetches (36%), 7,059 pages (7,058 matched, 1 stranded), 2 real"
  expect cost_with(tab, "7400") == "0 fetches (0%), 0 pages (0 matched, 0 stranded), 0 real"
  expect advice(tab) == "The safe cap is 343, and saves 7,057 fetches."
  for cap in ["-1", "2.5", "ten", "1000000000"] {
    expect cost_with(tab, cap) == "no figures" and tab.count(css(".mistake")) == 1
    expect advice(tab) == ""
  }

  try_exclusion(tab, `inkwell.example/diary/{n}/{n}/{n}`, "")
  expect advice(tab).ends_with(", and would save no fetch.") and not tab.is_visible(button)
}

test "the safe cap leaves out its pattern's chosen cap, and 0 means outright" {
  tab = open_log(gig_log)
  tab.click(short_calendar)
  expect advice(tab) == "The safe cap is 4, and saves 1 fetch."
  add_exclusion(tab, short_calendar, "1")
  expect advice(tab) == "The safe cap is 4, and saves 1 fetch."
  tab.click("Take it out")
  try_exclusion(tab, "a.example/cal/5", "3")
  expect advice(tab)
    == "The safe cap is 0, so you can exclude this pattern outright. That saves 1 fetch."
  tab.click(button)
  expect cost(tab, ".preview") == "1 fetches (11%), 1 pages (1 matched, 0 stranded), 0 real"
  try_exclusion(tab, "b.example", "")
  expect advice(tab) == "The safe cap is 0, and would save no fetch." and not tab.is_visible(button)
}

test "other exclusions can raise the safe cap, but never change the places" {
  tab = open_log(
    gig_log + ["90 a.example/news a.example/ -", "100 a.example/gig a.example/news f2"]
  )
  show_tab(tab, "Exclusions")
  try_exclusion(tab, short_calendar, "")
  expect advice(tab) == "The safe cap is 1, and saves 5 fetches."
  for other in ["a.example/news", "a.example/cal/3"] {
    add_exclusion(tab, other, "")
    try_exclusion(tab, short_calendar, "")
    expect advice(tab) == "The safe cap is 4, and saves 1 fetch."
  }
}

fn open_two_calendars(referrer: Str) -> BrowserTab {
  tab = open_log(
    gig_log + [
      "120 b.example/cal/1 {referrer} g1",
      "130 b.example/cal/2 b.example/cal/1 g2",
      "140 b.example/cal/3 b.example/cal/2 g2",
    ]
  )
  show_tab(tab, "Exclusions")
  try_exclusion(tab, `*/cal/{n}`, "")
  tab
}

test "one site's cap can strand another's first addresses" {
  tab = open_two_calendars("a.example/cal/5")
  expect cost_with(tab, "4") == "4 fetches (33%), 4 pages (1 matched, 3 stranded), 2 real"
  expect advice(tab) == "The safe cap is 5, and would save no fetch." and not tab.is_visible(button)
}

test "each site is counted by itself" {
  tab = open_two_calendars("a.example/")
  expect cost_with(tab, "2") == "5 fetches (42%), 5 pages (4 matched, 1 stranded), 1 real"
}

test "a referrer that's never fetched takes a place" {
  tab = open_log(gig_log + ["5 a.example/old a.example/cal/9 f3"])
  tab.click(short_calendar)
  expect advice(tab) == "The safe cap is 5, and saves 1 fetch."
  expect cost_with(tab, "1") == "8 fetches (80%), 7 pages (6 matched, 1 stranded), 2 real"
  expect tab.texts(css(".preview .doubt b")) == ["1 page is in doubt,"]
}
