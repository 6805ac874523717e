// Giving a pattern a cap, from its preview to the files that are downloaded.
import test_tabs { css }
import ../helpers/browser {
  add_exclusion, bar_count, cost, drop_text, listed, open_log, show_tab, try_exclusion,
}
import ../helpers/logs { calendar, csv_of, gig_log, short_calendar, small_log }
import ../rules/pattern { Pattern }

with test_tabs

fn regex_of(text: Str) -> Text { (Pattern.read(text) else panic("a pattern")).regex() }

test "a cap is previewed, and is still there after a reload" {
  tab = open_log(gig_log)
  tab.click(short_calendar)
  expect tab.value("Cap") == ""
  tab.type("Cap", "2")
  expect cost(tab, ".preview") == "4 fetches (44%), 4 pages (3 matched, 1 stranded), 1 real"
  tab.type("Cap", "1")
  expect cost(tab, ".preview") == "6 fetches (67%), 6 pages (4 matched, 2 stranded), 1 real"
  tab.type("Cap", "4")
  tab.press_in("Cap", "enter")
  tab.reload()
  drop_text(tab, "week.csv", csv_of(gig_log))
  tab.click(short_calendar)
  expect tab.value("Cap") == "4" and tab.is_visible("It's among your exclusions.")
  tab.click("All families")
  tab.click("a.example/gig")
  expect tab.value("Cap") == ""
  show_tab(tab, "Exclusions")
  expect listed(tab) == ["{short_calendar} cap 4"]
  expect cost(tab, ".together") == "1 fetches (11%), 1 pages (1 matched, 0 stranded), 0 real"
}

test "a garbled cap gets a message, and no preview or way to add it" {
  tab = open_log(gig_log)
  tab.click(short_calendar)
  for cap in ["-1", "2.5", "ten", "1000000000"] {
    tab.type("Cap", cap)
    expect tab.texts(css(".mistake"))
      == ["A cap is a whole number of up to nine digits, with no sign or commas."]
    expect cost(tab, ".preview") == "no figures" and tab.count(css(".preview button")) == 0
    tab.press_in("Cap", "enter")
  }

  tab.type("Cap", "999999999")
  expect cost(tab, ".preview") == "0 fetches (0%), 0 pages (0 matched, 0 stranded), 0 real"
  show_tab(tab, "Exclusions")
  expect listed(tab) == []
}

// Day 2 leads to the concert and the soloist, and the news to the fair, so only 46 days go.
test "the chart follows a cap" {
  tab = open_log(small_log())
  tab.click(calendar)
  tab.type("Cap", "2")
  expect bar_count(tab, "solo", ".bright") == 0 and bar_count(tab, "choir", ".bright") == 46
  expect tab.count(css(".forecast")) == 0
  tab.type("Cap", "1")
  expect bar_count(tab, "solo", ".bright") == 2 and tab.is_visible("╌ 5 in all, if excluded")
}

test "another cap replaces the old one in its place, and is previewed without it" {
  tab = open_log(gig_log)
  show_tab(tab, "Exclusions")
  add_exclusion(tab, short_calendar, "1")
  expect tab.value("Cap") == ""
  add_exclusion(tab, "b.example", "0")
  try_exclusion(tab, short_calendar, "2")
  expect cost(tab, ".preview") == "4 fetches (44%), 4 pages (3 matched, 1 stranded), 1 real"
  expect tab.is_visible("This replaces its cap of 1.")
  tab.click("Add this exclusion")
  expect listed(tab) == ["{short_calendar} cap 2", "b.example/** outright"]
  add_exclusion(tab, short_calendar, "")
  expect listed(tab) == ["{short_calendar} outright", "b.example/** outright"]
}

test "caps are shown and downloaded apart, and neither file is offered empty" {
  tab = open_log(gig_log)
  show_tab(tab, "Exclusions")
  add_exclusion(tab, "b.example", "7400")
  expect tab.is_visible("caps.tsv") and not tab.is_visible("exclusions.txt")
  expect not tab.is_visible("Download for your crawler")
  add_exclusion(tab, "a.example/gig", "")
  add_exclusion(tab, short_calendar, "3")
  add_exclusion(tab, "b.example", "1000")
  tab.click("Download for your crawler")
  tab.click("Download the caps")
  expect tab.downloads().map(file => (file.name, file.text())) == [
    ("exclusions.txt", "{regex_of("a.example/gig")}\n"),
    ("caps.tsv", "1000\t{regex_of("b.example")}\n3\t{regex_of(short_calendar)}\n"),
  ]

  tab.click("Remove b.example/**")
  tab.click("Remove {short_calendar}")
  expect tab.is_visible("exclusions.txt") and not tab.is_visible("caps.tsv")
  expect not tab.is_visible("Download the caps")
}

test "exclusions that were saved before there were caps are outright" {
  tab = open_log(gig_log)
  tab.store(:local, "exclusions", `{"patterns":["a.example/gig","b.example/**"]}`)
  show_tab(tab, "Exclusions")
  add_exclusion(tab, short_calendar, "4")
  expect listed(tab)
    == ["a.example/gig outright", "b.example/** outright", "{short_calendar} cap 4"]
}
