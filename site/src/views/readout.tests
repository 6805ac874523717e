import test_tabs { BrowserTab, css, wait }
import ../helpers/browser { add_exclusion, open_log, period, readout, show_tab }
import ../helpers/logs { calendar, small_log }

with test_tabs

// A point in an SVG is given in the drawing's own units.
fn point(tab: BrowserTab, label: Str, across: F64) {
  tab.point_at(css("[aria-label='{label}']"), 1000.0 * across, 20.0)
}

fn click(tab: BrowserTab) {
  tab.pointer_down()
  tab.pointer_up()
}

test "the pointer reads out a bar, or the curve, and nothing where the lane is empty" {
  tab = open_log(small_log())
  point(tab, "Fetches from solo", 0.404)
  expect readout(tab)
    == ["Thu 1 Jan 04:00 – 04:05", "New page 3", "Seen before 1", "Too soon 2", "solo/"]
  point(tab, "Fetches from solo", 0.6)
  expect readout(tab) == []
  point(tab, "The running total of new pages", 0.6)
  expect readout(tab)[1] == "8 new pages so far"
  tab.hover(css("h1"))
  expect readout(tab) == []
}

test "from close up it reads out one fetch, with its gap from another worker's" {
  tab = open_log(small_log())
  show_tab(tab, "Bursts")
  tab.click("solo at Thu 1 Jan 04:01")
  point(tab, "Fetches from solo", 0.49)
  expect readout(tab)
    == ["Thu 1 Jan 04:01:40.400 by w2", "solo/a", "New page", "400 ms after the site's last fetch"]
}

// Three workers' rows are 10, 22 and 34 units down.
test "of the fetches at one instant, the pointer reads out the one that it's on" {
  tab = open_log(["100 a/x - x w1", "100 a/y - y w2", "100 a/z - z w3"])
  for (down, address) in [(10.0, "a/x"), (22.0, "a/y"), (34.0, "a/z")] {
    tab.point_at(css("[aria-label='Fetches from a']"), 500.0, down)
    expect readout(tab)[1] == address
  }
}

test "a click on a bar opens its family, but a double click only zooms" {
  tab = open_log(small_log())
  show_tab(tab, "Bursts")
  point(tab, "Fetches from choir", 0.5)
  click(tab)
  click(tab)
  wait(1s)
  expect tab.count(css("#family-title")) == 0 and period(tab) != "Thu 1 Jan 00:00 – 10:00"
  click(tab)
  wait(1s)
  expect tab.value("Pattern to exclude") == calendar
}

test "the keys read out a bar with the curve's total, and open its family" {
  tab = open_log(small_log())
  tab.press_in("Lanes", "shift+down")
  expect readout(tab) == [
    "choir",
    "Thu 1 Jan 00:00 – 00:05",
    "New page 2",
    "choir/",
    "2 new pages so far, on all sites",
  ]
  tab.press("shift+down")
  expect readout(tab)[..5]
    == ["solo", "Thu 1 Jan 04:00 – 04:05", "New page 3", "Seen before 1", "Too soon 2"]
  expect readout(tab).last() == "8 new pages so far, on all sites"
    and tab.texts(css(".marked b")) == ["solo"]
  tab.press("shift+up")
  tab.press("shift+right")
  expect readout(tab)[1] == "Thu 1 Jan 04:10 – 04:15" and period(tab) == "Thu 1 Jan 00:00 – 10:00"
  tab.press("enter")
  expect tab.value("Pattern to exclude") == calendar and readout(tab) == []
}

test "from close up the keys read out each fetch of a burst, until Escape" {
  tab = open_log(small_log())
  show_tab(tab, "Bursts")
  tab.click("solo at Thu 1 Jan 04:01")
  tab.press_in("Lanes", "shift+right")
  tab.press("shift+right")
  expect readout(tab) == [
    "solo",
    "Thu 1 Jan 04:01:40.400 by w2",
    "solo/a",
    "New page",
    "400 ms after the site's last fetch",
    "7 new pages so far, on all sites",
  ]
  tab.press("shift+left")
  expect readout(tab)[2] == "solo/"
  tab.press("escape")
  expect readout(tab) == []
}

test "a click on a bar fills in its family's chosen cap, unless that family is in sight" {
  tab = open_log(small_log())
  tab.click(calendar)
  show_tab(tab, "Exclusions")
  add_exclusion(tab, calendar, "2")
  for expected in ["2", "7"] {
    point(tab, "Fetches from choir", 0.5)
    click(tab)
    wait(1s)
    expect tab.value("Cap") == expected
    tab.type("Cap", "7")
  }
}
