import test_tabs { becomes_true }
import ../helpers/browser {
  add_exclusion, bar_count, cost, drop_text, listed, open_log, show_tab, try_exclusion,
}
import ../helpers/logs { calendar, csv_of, small_log }

with test_tabs

const field = "Pattern to exclude"
const site_start = `^[Hh][Tt][Tt][Pp][Ss]?://([^/?#]*@)?([Ww][Ww][Ww]\.)*`

test "a family is excluded once, fades from the chart, and can be taken out again" {
  tab = open_log(small_log())
  tab.click(calendar)
  tab.click("Add this exclusion")
  tab.press_in(field, "enter")
  expect tab.is_visible("It's among your exclusions.")
  expect cost(tab, ".preview") == "53 fetches (90%), 53 pages (48 matched, 5 stranded), 5 real"
  show_tab(tab, "Exclusions")
  expect listed(tab) == ["{calendar} outright"]
  expect bar_count(tab, "solo", ".bright") == 0 and bar_count(tab, "choir", ".bright") == 3
  show_tab(tab, "Families")
  tab.click("Take it out")
  show_tab(tab, "Exclusions")
  expect listed(tab) == [] and bar_count(tab, "solo", ".bright") == 2
}

// Either link to the fair would do, so it's only lost once both are cut.
test "a second exclusion is previewed on top of the first, and the total has both" {
  tab = open_log(["1 a/ - a", "2 a/x a/ x", "3 a/y a/ y", "4 a/fair a/x fair", "5 a/fair a/y fair"])
  show_tab(tab, "Exclusions")
  add_exclusion(tab, "a/x", "")
  expect tab.value(field) == ""
  expect cost(tab, ".together") == "1 fetches (20%), 1 pages (1 matched, 0 stranded), 1 real"
  tab.type(field, "https://www.a/y")
  expect cost(tab, ".preview") == "3 fetches (60%), 2 pages (1 matched, 1 stranded), 2 real"
  expect tab.is_visible("The figures are on top of 1 other exclusion.")
  tab.click("Add this exclusion")
  expect cost(tab, ".together") == "4 fetches (80%), 3 pages (2 matched, 1 stranded), 3 real"
  tab.click("Remove a/x")
  expect listed(tab) == ["a/y outright"]
  expect cost(tab, ".together") == "1 fetches (20%), 1 pages (1 matched, 0 stranded), 1 real"
}

test "a garbled pattern can't be added, and the rest download as regular expressions" {
  tab = open_log(small_log())
  show_tab(tab, "Exclusions")
  try_exclusion(tab, "/cal/*", "")
  tab.press_in(field, "enter")
  add_exclusion(tab, "*/dead", "")
  add_exclusion(tab, calendar, "")
  tab.click("Download for your crawler")
  expect tab.downloads()[0].text().lines() == [
    "^[Hh][Tt][Tt][Pp][Ss]?://[^/?#]+/dead(#.*)?$",
    site_start + `[Cc][Hh][Oo][Ii][Rr]\.?(:[0-9]*)?/cal/[0-9]+(#.*)?$`,
  ]
}

test "what's being typed changes neither the total nor the download" {
  tab = open_log(small_log())
  show_tab(tab, "Exclusions")
  add_exclusion(tab, "blog", "")
  tab.type(field, each("blog", "solo"))
  expect cost(tab, ".together") == "2 fetches (3%), 2 pages (2 matched, 0 stranded), 1 real"
  tab.click("Download for your crawler")
  expect tab.downloads()[0].text().lines()
    == [site_start + `[Bb][Ll][Oo][Gg]\.?(:[0-9]*)?([/?][^#]*)?(#.*)?$`]
}

test "your exclusions are there for the next log, but stay apart from the sample's" {
  tab = open_log(small_log())
  show_tab(tab, "Exclusions")
  add_exclusion(tab, calendar, "")
  tab.reload()
  show_tab(tab, "Exclusions")
  expect listed(tab) == []
  add_exclusion(tab, "inkwell.example", "")
  drop_text(tab, "next.csv", csv_of(["1 choir/ - home", "2 choir/cal/1 choir/ empty"]))
  show_tab(tab, "Exclusions")
  expect listed(tab) == ["{calendar} outright"]
  expect cost(tab, ".together") == "1 fetches (50%), 1 pages (1 matched, 0 stranded), 1 real"
}

test "two tabs add to one list" {
  (first, second) = (open_log(small_log()), open_log(small_log()))
  show_tab(first, "Exclusions")
  show_tab(second, "Exclusions")
  second.type(field, "solo")
  add_exclusion(first, "blog", "")
  second.press_in(field, "enter")
  expect becomes_true(2s, () => listed(first) == ["blog/** outright", "solo/** outright"])
  expect listed(second) == listed(first)
}
