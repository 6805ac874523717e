import test_tabs { BrowserTab, becomes_true, css }
import ../helpers/browser { bar_count, drop_text, figures, open_log, show_tab }
import ../helpers/logs { calendar, csv_of, small_log }

with test_tabs

const field = "Pattern to exclude"
const site_start = `^[Hh][Tt][Tt][Pp][Ss]?://([^/?#]*@)?([Ww][Ww][Ww]\.)*`

fn chosen(tab: BrowserTab) -> List<Text> { tab.texts(css(".chosen .shape")) }

fn add(tab: BrowserTab, pattern: Str) {
  tab.type(field, pattern)
  tab.press_in(field, "enter")
}

test "a family is excluded once, fades from the chart, and can be taken out again" {
  tab = open_log(small_log())
  tab.click(calendar)
  tab.click("Add this exclusion")
  tab.press_in(field, "enter")
  expect tab.is_visible("It's among your exclusions.") and figures(tab, ".preview")[0] == "53"
  show_tab(tab, "Exclusions")
  expect chosen(tab) == [calendar]
  expect bar_count(tab, "solo", ".bright") == 0 and bar_count(tab, "choir", ".bright") == 3
  show_tab(tab, "Families")
  tab.click("Take it out")
  show_tab(tab, "Exclusions")
  expect chosen(tab) == [] and bar_count(tab, "solo", ".bright") == 2
}

// Either link to the fair would do, so it's only lost once both are cut.
test "a second exclusion is previewed on top of the first, and the total has both" {
  tab = open_log(["1 a/ - a", "2 a/x a/ x", "3 a/y a/ y", "4 a/fair a/x fair", "5 a/fair a/y fair"])
  show_tab(tab, "Exclusions")
  add(tab, "a/x")
  expect tab.value(field) == "" and figures(tab, ".together")[3] == "1 matched, 0 stranded"
  tab.type(field, "https://www.a/y")
  expect figures(tab, ".preview")[..5] == ["3", "60% of the log", "2", "1 matched, 1 stranded", "2"]
  expect tab.is_visible("The figures are on top of 1 other exclusion.")
  tab.click("Add this exclusion")
  expect figures(tab, ".together")[..5]
    == ["4", "80% of the log", "3", "2 matched, 1 stranded", "3"]
  tab.click("Remove a/x")
  expect chosen(tab) == ["a/y"] and figures(tab, ".together")[0] == "1"
}

test "a garbled pattern can't be added, and the rest download as regular expressions" {
  tab = open_log(small_log())
  show_tab(tab, "Exclusions")
  add(tab, "/cal/*")
  add(tab, "*/dead")
  add(tab, calendar)
  tab.click("Download for your crawler")
  expect tab.downloads()[0].text().lines() == [
    "^[Hh][Tt][Tt][Pp][Ss]?://[^/?#]+/dead(#.*)?$",
    site_start + `[Cc][Hh][Oo][Ii][Rr]\.?(:[0-9]*)?/cal/[0-9]+(#.*)?$`,
  ]
}

test "what's being typed changes neither the total nor the download" {
  tab = open_log(small_log())
  show_tab(tab, "Exclusions")
  add(tab, "blog")
  tab.type(field, each("blog", "solo"))
  expect figures(tab, ".together")[..4] == ["2", "3% of the log", "2", "2 matched, 0 stranded"]
  tab.click("Download for your crawler")
  expect tab.downloads()[0].text().lines()
    == [site_start + `[Bb][Ll][Oo][Gg]\.?(:[0-9]*)?([/?][^#]*)?(#.*)?$`]
}

test "your exclusions are there for the next log, but stay apart from the sample's" {
  tab = open_log(small_log())
  show_tab(tab, "Exclusions")
  add(tab, calendar)
  tab.reload()
  show_tab(tab, "Exclusions")
  expect chosen(tab) == []
  add(tab, "inkwell.example")
  drop_text(tab, "next.csv", csv_of(["1 choir/ - home", "2 choir/cal/1 choir/ empty"]))
  show_tab(tab, "Exclusions")
  expect chosen(tab) == [calendar] and figures(tab, ".together")[0] == "1"
}

test "two tabs add to one list" {
  (first, second) = (open_log(small_log()), open_log(small_log()))
  show_tab(first, "Exclusions")
  show_tab(second, "Exclusions")
  second.type(field, "solo")
  add(first, "blog")
  second.press_in(field, "enter")
  expect becomes_true(2s, () => chosen(first) == ["blog/**", "solo/**"])
  expect chosen(second) == chosen(first)
}
