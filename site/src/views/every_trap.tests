// The button that caps every trap.
import test_tabs { BrowserTab, css, open_tab }
import ../helpers/browser { add_exclusion, cost, listed, open_log, show_tab, try_exclusion }
import ../helpers/logs { chain, fingerprints, gig_log, sample_calendar, short_calendar }

with test_tabs

const button = "Cap every trap"

const other_traps: List<Text> = [
  "oldtrams.example/photos/photos/** outright",
  "patchcables.example/forum/topic.php?t=*&sid=* cap 60",
  "lichenwiki.example/wiki/*?diff=*&oldid=* cap 1",
]

const all_capped = "16,797 fetches (86%), 16,797 pages (16,797 matched, 0 stranded), 0 real"

// Presses the button, and gives the first sentence of what it says.
fn cap_every_trap(tab: BrowserTab) -> Text {
  tab.click(button)
  tab.texts(css(".every-trap [role=status]"))[0].cut('.').0
}

test "the sample's four traps are capped with no real page lost, and only once" {
  set_time_limit(2m)
  tab = open_tab("/")
  show_tab(tab, "Exclusions")
  for said in ["Added 4 and skipped 0", "Added 0 and skipped 4"] {
    expect cap_every_trap(tab) == said
    expect listed(tab) == ["{sample_calendar} cap 343"] + other_traps
    expect cost(tab, ".together") == all_capped
  }

  tab.click("Download for your crawler")
  tab.click("Download the caps")
  [outright, caps] = tab.downloads().map(file => file.text()) else panic("two files")
  expect outright.lines().size == 1 and outright.contains("/photos/photos/")
  expect caps.lines().map(line => line.cut('\t').0).join(" ") == "343 60 1"
}

test "a trap that's already chosen stays as it is, until it's given another cap" {
  set_time_limit(2m)
  tab = open_tab("/")
  show_tab(tab, "Exclusions")
  add_exclusion(tab, sample_calendar, "")
  expect cap_every_trap(tab) == "Added 3 and skipped 1"
  expect listed(tab) == ["{sample_calendar} outright"] + other_traps
  expect cost(tab, ".together")
    == "17,171 fetches (88%), 17,171 pages (17,140 matched, 31 stranded), 44 real"
  try_exclusion(tab, sample_calendar, "343")
  expect cost(tab, ".preview")
    == "7,057 fetches (36%), 7,057 pages (7,057 matched, 0 stranded), 0 real"
  tab.click("Add this exclusion")
  expect listed(tab) == ["{sample_calendar} cap 343"] + other_traps
  expect cost(tab, ".together") == all_capped
}

// Two calendars with the same five pages on their first days.
fn twin_log() -> List<Text> {
  shared = fingerprints("p", 5)
  ["0 a.example/ - f1"]
    + chain("a.example/cal", 80, "a.example/", start: 10, seconds_apart: 10, first: shared)
    + chain("b.example/cal", 60, "a.example/", start: 810, seconds_apart: 10, first: shared)
}

const twin_calendar = `b.example/cal/{n}`

test "of two traps that could each go outright, the second keeps the pages that they share" {
  tab = open_log(twin_log())
  show_tab(tab, "Exclusions")
  for pattern in [short_calendar, twin_calendar] {
    try_exclusion(tab, pattern, "")
    expect tab.texts(css(".safe-cap b")) == ["The safe cap is 0,"]
  }

  expect cap_every_trap(tab) == "Added 2 and skipped 0"
  expect listed(tab) == ["{short_calendar} outright", "{twin_calendar} cap 6"]
  expect cost(tab, ".together") == "134 fetches (95%), 134 pages (134 matched, 0 stranded), 0 real"
}

test "it builds on what another tab has just chosen" {
  (first, second) = (open_log(twin_log()), open_log(twin_log()))
  show_tab(first, "Exclusions")
  show_tab(second, "Exclusions")
  add_exclusion(first, twin_calendar, "")
  expect cap_every_trap(second) == "Added 1 and skipped 1"
  expect listed(second) == ["{twin_calendar} outright", "{short_calendar} cap 6"]
}

test "a log with no trap has no such button" {
  tab = open_log(gig_log)
  show_tab(tab, "Exclusions")
  expect tab.is_visible("Try a pattern") and not tab.is_visible(button)
}
