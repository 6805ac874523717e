import test_tabs { css, wait }
import ../helpers/browser { bursts, drawing, drop_text, legend, open_log, period, show_tab }
import ../helpers/logs { calendar_log, csv_of, small_log }

with test_tabs

const gap = "A polite gap is at least"

// The soloist's site was fetched at 0, 0.4, 1 and 3 seconds, by workers 1, 2, 3 and 1.
test "a burst is found across workers, and follows the chosen gap" {
  tab = open_log(small_log())
  show_tab(tab, "Bursts")
  expect tab.texts(css("tbody .under span")) == ["Thu 1 Jan 04:01", "3 workers, each polite alone"]
  expect tab.texts(css("tbody td:not(:first-child)")) == ["3", "400 ms"]
  expect drawing(tab, "solo", ".flags") == "M404.9 4h0"
  tab.type(gap, "2 s")
  expect legend(tab).too_soon == 2  // A gap of just 2 seconds is polite.
  expect tab.texts(css("tbody td:not(:first-child)")) == ["3", "400 ms"]
  tab.type(gap, "5 s")
  expect tab.texts(css("tbody .under span"))[1] == "3 workers"
  expect tab.texts(css("tbody td:not(:first-child)")) == ["4", "400 ms"]
  expect legend(tab).too_soon == 3 and tab.is_visible("Bursts 1")
  tab.type(gap, "250 ms")
  expect tab.count(css("table")) == 0 and legend(tab).too_soon == 0
  expect drawing(tab, "solo", ".flags") == ""
}

test "picking a burst shows its fetches on their workers' rows" {
  tab = open_log(small_log())
  show_tab(tab, "Bursts")
  tab.click("solo at Thu 1 Jan 04:01")
  expect period(tab) == "Thu 1 Jan 04:01:35 – 04:01:45"
  expect tab.texts(css(".marked b")) == ["solo"]
  expect drawing(tab, "solo", ".dots.found") == "M450.0 10.0h0M490.0 22.0h0M550.0 34.0h0"
  expect drawing(tab, "solo", ".dots.repeated") == "M750.0 10.0h0"
  expect drawing(tab, "solo", ".links") == "M450.0 10.0L490.0 22.0M490.0 22.0L550.0 34.0"
}

test "a glide arrives, unless the reader takes over" {
  tab = open_log(small_log())
  tab.set_reduced_motion(false)
  show_tab(tab, "Bursts")
  tab.click("solo at Thu 1 Jan 04:01")
  wait(1s)
  expect period(tab) == "Thu 1 Jan 04:01:35 – 04:01:45"
  tab.click("Show all")
  tab.click("solo at Thu 1 Jan 04:01")
  tab.press_in("Lanes", "0")
  wait(1s)
  expect period(tab) == "Thu 1 Jan 00:00 – 10:00"
}

test "the polite gap lasts from log to log until a reload, and a gap is rounded down" {
  tab = open_log(calendar_log())
  show_tab(tab, "Bursts")
  tab.type(gap, "10 s")
  expect legend(tab).too_soon == 60 and bursts(tab) == ["a.example 61 5 s"]
  drop_text(tab, "four.csv", csv_of([
    "1791190800 a.example/ - f1 w1",
    "1791190804 a.example/x a.example/ f2 w2",
    "1791190814 a.example/y a.example/ f3 w1",
    "1791190823.999 a.example/z a.example/ f4 w1",
  ]))
  show_tab(tab, "Bursts")
  expect tab.texts(css(".setting option:checked")) == ["10 s"] and legend(tab).too_soon == 2
  expect bursts(tab) == ["a.example 2 4 s", "a.example 2 9.9 s"]
  tab.type("Worker", "w2")
  expect bursts(tab) == ["a.example 2 4 s"]
  expect tab.texts(css(".lead"))[0]
    .ends_with(" Only the bursts that w2 took part in are listed, each in full.")
  tab.reload()
  show_tab(tab, "Bursts")
  expect tab.texts(css(".setting option:checked")) == ["1 s"]
}
