import test_tabs { css, open_tab }
import ./helpers/browser { Legend, bar_count, cost, headline, legend, open_log, show_tab }
import ./helpers/logs { calendar, sample_calendar, small_headline, small_log }

with test_tabs

test "the page opens on the sample, with the busiest site first" {
  tab = open_tab("/")
  expect tab.is_visible("A made-up sample week")
  expect tab.texts(css(".lane b"))[0] == "stjudes-choir.example"
}

test "README.md's steps through the sample give the figures that it says" {
  set_time_limit(2m)
  tab = open_tab("/")
  expect headline(tab)
    == "19,550 fetches in 7 days found 1,571 new pages. 4 traps wasted 88% of the fetches."
  tab.click(css("tbody tr:first-child .row-link"))
  expect tab.value("Pattern to exclude") == sample_calendar
  expect tab.texts(css(".family .verdict")) == ["Trap"]
  expect tab.texts(css(".quarters b")) == ["1,850", "13", "1,850", "0", "1,850", "0", "1,850", "0"]
  expect tab.texts(css(".trail .address")) == [
    "ringroad.example/",
    "ringroad.example/members",
    "stjudes-choir.example/",
    "stjudes-choir.example/news/",
    "stjudes-choir.example/calendar/2026/10/05",
  ]
  expect cost(tab, ".preview")
    == "7,431 fetches (38%), 7,431 pages (7,400 matched, 31 stranded), 44 real"
  expect tab.texts(css(".real-pages .site"))[0] == "ada-plays-cello.example · all of it is cut off"
  tab.click("Use the safe cap")
  expect cost(tab, ".preview")
    == "7,057 fetches (36%), 7,057 pages (7,057 matched, 0 stranded), 0 real"
  tab.click("Add this exclusion")
  show_tab(tab, "Exclusions")
  tab.click("Download the caps")
  [file] = tab.downloads() else panic("one file")
  expect file.name == "caps.tsv" and file.text().lines().size == 1
  expect file.text().starts_with("343\t") and file.text().contains("/calendar/")
  tab.click("Cap every trap")
  expect cost(tab, ".together")
    == "16,797 fetches (86%), 16,797 pages (16,797 matched, 0 stranded), 0 real"
}

test "a log's totals and lanes are shown, until the sample is asked for again" {
  tab = open_log(small_log())
  expect headline(tab) == small_headline
  expect legend(tab)
    == Legend { new_pages: 9, seen_before: 2, no_content: 1, wasted: 47, too_soon: 2, dry_hours: 7 }
  expect tab.texts(css(".lane b")) == ["choir", "solo", "blog"]
  expect tab.texts(css(".lane small")) == ["5 new of 53", "3 new of 4", "1 new of 2"]
  shares = tab.bounding_boxes(css(".shares span")).map(box => box.width)
  expect shares.map(width => (width / shares.sum() * 59.0).round()) == [9.0, 2.0, 1.0, 47.0]
  tab.click("Show the sample")
  expect tab.is_visible("A made-up sample week") and not tab.is_visible("Show the sample")
}

test "on a phone nothing overflows, and what's picked scrolls into sight" {
  set_time_limit(2m)
  tab = open_log(small_log())
  tab.resize(360, 600)
  tab.click(calendar)
  expect 0.0 <= tab.bounding_box(css("#family-title")).y < 600.0
  show_tab(tab, each("Families", "Bursts", "Dry hours", "Exclusions"))
  expect not tab.overflows_horizontally(css("html"))
  show_tab(tab, "Dry hours")
  tab.click("Thu 1 Jan 10:00")
  expect -1.0 <= tab.bounding_box(css(".curve")).y < 600.0
}

test "times that are centuries apart still draw" {
  tab = open_log(["0 a/ - f1", "9999-12-31T23:59:59Z a/x a/ f1"])
  expect tab.texts(css(".lane small")) == ["1 new of 2"] and tab.count(css(".ticks span")) <= 9
  show_tab(tab, "Dry hours")
  tab.click("Fri 31 Dec 23:00")
  expect bar_count(tab, "a", ".bright") == 1
}

test "clicking and typing at random breaks nothing" {
  set_time_limit(3m)
  open_log(small_log()).run_random_steps(60)
}
