import test_tabs { BrowserTab, becomes_true, css, open_tab }
import ../helpers/browser {
  add_exclusion, bar_count, cost, drop_text, listed, open_log, show_tab, try_exclusion,
}
import ../helpers/logs {
  calendar, calendar_log, csv_of, folder_log, gig_log, short_calendar, small_log,
}
import ../rules/pattern { Pattern }

with test_tabs

const field = "Pattern to exclude"
const site_start = `^[Hh][Tt][Tt][Pp][Ss]?://([^/?#]*@)?([Ww][Ww][Ww]\.)*`

test "a family is excluded once, fades from the chart, and can be taken out again" {
  tab = open_log(small_log())
  tab.click(calendar)
  tab.click("Add this exclusion")
  tab.press_in(field, "enter")
  expect tab.is_visible("It's among your exclusions.")
  expect cost(tab, ".preview") == "53 fetches (90%), 53 pages (48 matched, 5 stranded), 5 real"
  show_tab(tab, "Exclusions")
  expect listed(tab) == ["{calendar} outright"]
  expect bar_count(tab, "solo", ".bright") == 0 and bar_count(tab, "choir", ".bright") == 3
  show_tab(tab, "Families")
  tab.click("Take it out")
  show_tab(tab, "Exclusions")
  expect listed(tab) == [] and bar_count(tab, "solo", ".bright") == 2
}

// Either link to the fair would do, so it's only lost once both are cut.
test "a second exclusion is previewed on top of the first, and the total has both" {
  tab = open_log(["1 a/ - a", "2 a/x a/ x", "3 a/y a/ y", "4 a/fair a/x fair", "5 a/fair a/y fair"])
  show_tab(tab, "Exclusions")
  add_exclusion(tab, "a/x", "")
  expect tab.value(field) == ""
  expect cost(tab, ".together") == "1 fetches (20%), 1 pages (1 matched, 0 stranded), 1 real"
  tab.type(field, "https://www.a/y")
  expect cost(tab, ".preview") == "3 fetches (60%), 2 pages (1 matched, 1 stranded), 2 real"
  expect tab.is_visible("The figures are on top of 1 other exclusion.")
  tab.click("Add this exclusion")
  expect cost(tab, ".together") == "4 fetches (80%), 3 pages (2 matched, 1 stranded), 3 real"
  tab.click("Remove a/x")
  expect listed(tab) == ["a/y outright"]
  expect cost(tab, ".together") == "1 fetches (20%), 1 pages (1 matched, 0 stranded), 1 real"
}

test "a garbled pattern can't be added, and the rest download as regular expressions" {
  tab = open_log(small_log())
  show_tab(tab, "Exclusions")
  try_exclusion(tab, "/cal/*", "")
  tab.press_in(field, "enter")
  add_exclusion(tab, "*/dead", "")
  add_exclusion(tab, calendar, "")
  tab.click("Download for your crawler")
  expect tab.downloads()[0].text().lines() == [
    "^[Hh][Tt][Tt][Pp][Ss]?://[^/?#]+/dead(#.*)?$",
    site_start + `[Cc][Hh][Oo][Ii][Rr]\.?(:[0-9]*)?/cal/[0-9]+(#.*)?$`,
  ]
}

test "what's being typed changes neither the total nor the download" {
  tab = open_log(small_log())
  show_tab(tab, "Exclusions")
  add_exclusion(tab, "blog", "")
  tab.type(field, each("blog", "solo"))
  expect cost(tab, ".together") == "2 fetches (3%), 2 pages (2 matched, 0 stranded), 1 real"
  tab.click("Download for your crawler")
  expect tab.downloads()[0].text().lines()
    == [site_start + `[Bb][Ll][Oo][Gg]\.?(:[0-9]*)?([/?][^#]*)?(#.*)?$`]
}

test "your exclusions are there for the next log, but stay apart from the sample's" {
  tab = open_log(small_log())
  show_tab(tab, "Exclusions")
  add_exclusion(tab, calendar, "")
  tab.reload()
  show_tab(tab, "Exclusions")
  expect listed(tab) == []
  add_exclusion(tab, "inkwell.example", "")
  drop_text(tab, "next.csv", csv_of(["1 choir/ - home", "2 choir/cal/1 choir/ empty"]))
  show_tab(tab, "Exclusions")
  expect listed(tab) == ["{calendar} outright"]
  expect cost(tab, ".together") == "1 fetches (50%), 1 pages (1 matched, 0 stranded), 1 real"
}

test "two tabs add to one list" {
  (first, second) = (open_log(small_log()), open_log(small_log()))
  show_tab(first, "Exclusions")
  show_tab(second, "Exclusions")
  second.type(field, "solo")
  add_exclusion(first, "blog", "")
  second.press_in(field, "enter")
  expect becomes_true(2s, () => listed(first) == ["blog/** outright", "solo/** outright"])
  expect listed(second) == listed(first)
}

fn regex_of(text: Str) -> Text { (Pattern.read(text) else panic("a pattern")).regex() }

test "another cap replaces the old one where it stands, and is previewed without it" {
  tab = open_log(gig_log)
  show_tab(tab, "Exclusions")
  add_exclusion(tab, short_calendar, "1")
  expect tab.value("Cap") == ""
  add_exclusion(tab, "b.example", "0")
  try_exclusion(tab, short_calendar, "2")
  expect cost(tab, ".preview") == "4 fetches (44%), 4 pages (3 matched, 1 stranded), 1 real"
  expect tab.is_visible("This replaces its cap of 1.")
  tab.click("Add this exclusion")
  expect listed(tab) == ["{short_calendar} cap 2", "b.example/** outright"]
  add_exclusion(tab, short_calendar, "")
  expect listed(tab) == ["{short_calendar} outright", "b.example/** outright"]
}

test "caps are shown and downloaded apart, and neither file is offered empty" {
  tab = open_log(gig_log)
  show_tab(tab, "Exclusions")
  add_exclusion(tab, "b.example", "7400")
  expect tab.is_visible("caps.tsv") and not tab.is_visible("exclusions.txt")
  expect not tab.is_visible("Download for your crawler")
  add_exclusion(tab, "a.example/gig", "")
  add_exclusion(tab, short_calendar, "3")
  add_exclusion(tab, "b.example", "1000")
  tab.click("Download for your crawler")
  tab.click("Download the caps")
  expect tab.downloads().map(file => (file.name, file.text())) == [
    ("exclusions.txt", "{regex_of("a.example/gig")}\n"),
    ("caps.tsv", "1000\t{regex_of("b.example")}\n3\t{regex_of(short_calendar)}\n"),
  ]

  tab.click("Remove b.example/**")
  tab.click("Remove {short_calendar}")
  expect tab.is_visible("exclusions.txt") and not tab.is_visible("caps.tsv")
  expect not tab.is_visible("Download the caps")
}

test "exclusions that were saved before there were caps are outright" {
  tab = open_log(gig_log)
  tab.store(:local, "exclusions", `{"patterns":["a.example/gig","b.example/**"]}`)
  show_tab(tab, "Exclusions")
  add_exclusion(tab, short_calendar, "4")
  expect listed(tab)
    == ["a.example/gig outright", "b.example/** outright", "{short_calendar} cap 4"]
}

const cafe = `a.example/caf%C3%A9/{n}`

fn cafe_log() -> List<Text> { folder_log("café", 4) }

// Loads the page afresh, as a later visit does.
fn reopen(tab: BrowserTab, lines: [Text]) {
  tab.reload()
  drop_text(tab, "week.csv", csv_of(lines))
  show_tab(tab, "Exclusions")
}

test "a family's cap replaces an exclusion that was typed without its escapes" {
  tab = open_log(cafe_log())
  show_tab(tab, "Exclusions")
  add_exclusion(tab, `a.example/café/{n}`, "")
  add_exclusion(tab, "a.example/other", "")
  show_tab(tab, "Families")
  tab.click(cafe)
  tab.type("Cap", "4")
  expect cost(tab, ".preview") == "56 fetches (92%), 56 pages (56 matched, 0 stranded), 0 real"
  expect tab.texts(css(".safe-cap b")) == ["The safe cap is 4,"]
  tab.click("Add this exclusion")
  show_tab(tab, "Exclusions")
  expect listed(tab) == ["{cafe} cap 4", "a.example/other outright"]
  expect cost(tab, ".together") == "56 fetches (92%), 56 pages (56 matched, 0 stranded), 0 real"
  tab.click("Download for your crawler")
  tab.click("Download the caps")
  [outright, caps] = tab.downloads().map(file => file.text()) else panic("two files")
  expect outright.lines().size == 1 and outright.contains("/other")
  expect caps.lines().size == 1 and caps.starts_with("4\t") and caps.contains("/caf")
}

test "a trap that's chosen in another spelling has its cap filled in, and isn't capped again" {
  tab = open_log(cafe_log())
  show_tab(tab, "Exclusions")
  add_exclusion(tab, `a.example/caf%c3%a9/{n}`, "10")
  show_tab(tab, "Families")
  tab.click(cafe)
  expect tab.value("Cap") == "10"
  show_tab(tab, "Exclusions")
  tab.click("Cap every trap")
  expect tab.texts(css(".every-trap [role=status]"))[0].starts_with("Added 0 and skipped 1.")
  expect cost(tab, ".together") == "50 fetches (82%), 50 pages (50 matched, 0 stranded), 0 real"
}

test "two saved spellings are one exclusion, listed where the first is, with the second's cap" {
  tab = open_log(cafe_log())
  tab.store(
    :local,
    "exclusions",
    `{"patterns":["a.example/café/{n}","a.example/other","a.example/caf%C3%A9/{n}"],`
      + `"caps":{"a.example/caf%C3%A9/{n}":4}}`,
  )
  reopen(tab, cafe_log())
  expect listed(tab) == ["{cafe} cap 4", "a.example/other outright"]
  expect cost(tab, ".together") == "56 fetches (92%), 56 pages (56 matched, 0 stranded), 0 real"
  tab.click("Remove {cafe}")
  reopen(tab, cafe_log())
  expect listed(tab) == ["a.example/other outright"]
  add_exclusion(tab, "a.example/~ann/**", "")
  add_exclusion(tab, "a.example/%7Eann/**", "3")
  expect listed(tab) == ["a.example/other outright", "a.example/~ann/** cap 3"]
}

test "what's saved but isn't an exclusion is passed over, and only dropped at the next change" {
  untidy = `{"patterns":["/cal/*","a.example/other","a.example/cal/{n}"],`
    + `"caps":{"/cal/*":2,"a.example/cal/{n}":4,"b.example/**":9}}`
  tab = open_tab("/")
  tab.store(:local, "exclusions", untidy)
  reopen(tab, calendar_log())
  expect listed(tab) == ["a.example/other outright", "{short_calendar} cap 4"]
  expect cost(tab, ".together") == "56 fetches (92%), 56 pages (56 matched, 0 stranded), 0 real"
  expect tab.stored(:local, "exclusions") == untidy
  add_exclusion(tab, "b.example", "")
  expect listed(tab)
    == ["a.example/other outright", "{short_calendar} cap 4", "b.example/** outright"]
  expect tab.stored(:local, "exclusions")
    == `{"patterns":["a.example/other","a.example/cal/{n}","b.example/**"],`
      + `"caps":{"a.example/cal/{n}":4}}`
}
