import test_tabs { css }
import ../helpers/browser { bar_count, cost, drop_text, listed, open_log, show_tab }
import ../helpers/logs { calendar, csv_of, gig_log, redirect_log, short_calendar, small_log }

with test_tabs

const field = "Pattern to exclude"

// The fair survives by its link from the news. The soloist's four pages hang on the concert.
test "a family's preview counts the pages behind it, and lists the real ones" {
  tab = open_log(small_log())
  tab.click(calendar)
  expect tab.value(field) == calendar
  expect cost(tab, ".preview") == "53 fetches (90%), 53 pages (48 matched, 5 stranded), 5 real"
  expect tab.texts(css(".real-pages .address")) == ["/", "/a", "/b", "/concert", "/cal/1"]
  expect tab.texts(css(".real-pages .site")) == ["solo · all of it is cut off", "choir"]
  expect tab.count(css(".real-pages small")) == 4
}

test "the chart lights up what would go, and shows the curve that would be left" {
  tab = open_log(small_log())
  expect bar_count(tab, "blog", ".bright") == 2 and tab.count(css(".forecast")) == 0
  tab.click(calendar)
  expect bar_count(tab, "blog", ".bright") == 0 and bar_count(tab, "blog", ".faded") == 2
  expect bar_count(tab, "solo", ".bright") == 2 and bar_count(tab, "choir", ".bright") == 49
  expect tab.is_visible("╌ 4 in all, if excluded")
  expect tab.attribute(css(".forecast"), "d") == "M0 118.0H4V105.8H6V93.6H146V81.3H970V69.1H1000"
  tab.click("All families")
  expect bar_count(tab, "blog", ".bright") == 2 and tab.count(css(".forecast")) == 0
}

test "a narrower pattern spares the concert, and a garbled one shows no figures" {
  tab = open_log(small_log())
  tab.click(calendar)
  tab.type(field, `choir/cal/1{n}`)
  expect cost(tab, ".preview") == "39 fetches (66%), 39 pages (10 matched, 29 stranded), 0 real"
  tab.type(field, "/cal/*")
  expect cost(tab, ".preview") == "no figures" and tab.count(css(".mistake")) == 1
  tab.click("All families")
  tab.click("choir/fair")
  expect tab.value(field) == "choir/fair"
  expect cost(tab, ".preview") == "2 fetches (3%), 1 pages (1 matched, 0 stranded), 1 real"
}

// The concert is found through the calendar at 20, and is also fetched with no referrer.
test "a revisit with no referrer hides no loss, but a seed is kept" {
  found: List<Text> = [
    "1791158400 a.example/ - home",
    "1791158410 a.example/cal/1 a.example/ empty",
    "1791158420 a.example/concert a.example/cal/1 concert",
  ]
  revisit: List<Text> = ["1791167400 a.example/concert - concert"]
  seed: List<Text> = ["1791158405 a.example/concert - concert"]
  (lines, expected) = each(
    (found + revisit, "3 fetches (75%), 2 pages (1 matched, 1 stranded), 2 real"),
    (revisit + found, "3 fetches (75%), 2 pages (1 matched, 1 stranded), 2 real"),
    (found + seed, "1 fetches (25%), 1 pages (1 matched, 0 stranded), 1 real"),
  )
  tab = open_log(lines)
  tab.click(`a.example/cal/{n}`)
  expect cost(tab, ".preview") == expected
}

test "a pattern that's typed as the log spells an address shows what it would lose" {
  tab = open_log(["1 a/ - home", "2 a/café/1 a/ menu", "3 a/recipes a/café/1 recipes"])
  tab.click("a/recipes")
  tab.type(field, each("a/café/**", "HTTPS://a/caf*/1"))
  expect cost(tab, ".preview") == "2 fetches (67%), 2 pages (1 matched, 1 stranded), 2 real"

  // No page has a fragment, so figures of 0 would only make this look safe.
  tab.type(field, "a/recipes#soup")
  expect cost(tab, ".preview") == "no figures" and tab.count(css(".mistake")) == 1
}

test "a redirect or a revisit under a new spelling hides no loss, but a link to it keeps it" {
  set_time_limit(2m)
  same_instant: List<Text> = ["20 b.example/one b.example/ f4", redirect_log[2], redirect_log[4]]
  (lines, expected) = each(
    (redirect_log, "4 fetches (80%), 4 pages (1 matched, 3 stranded), 4 real"),
    (redirect_log[..2] + same_instant, "4 fetches (80%), 4 pages (1 matched, 3 stranded), 4 real"),
    (
      redirect_log + ["25 b.example/ - f3"],
      "5 fetches (83%), 5 pages (1 matched, 4 stranded), 4 real",
    ),
    (
      redirect_log + ["25 b.example/ a.example/ f3"],
      "2 fetches (33%), 2 pages (1 matched, 1 stranded), 1 real",
    ),
  )
  tab = open_log(lines)
  tab.click("a.example/links")
  expect cost(tab, ".preview") == expected
  expect tab.count(css(".doubt")) == 0
}

fn doubt(subject: Str) -> List<Text> {
  ["{subject} in doubt, with a route in but none from a seed, so the loss may be greater."]
}

test "a preview says how many pages rest on a fast clock, or on a circle" {
  late: List<Text> = ["35 http://b.example/ a.example/links f3", redirect_log[3], redirect_log[4]]
  circle: List<Text> = ["20 b.example/one b.example/two f4", "20 b.example/two b.example/one f5"]
  (rest, expected) = each(
    (late, "2 fetches (40%), 2 pages (1 matched, 1 stranded), 2 real"),
    (circle, "1 fetches (25%), 1 pages (1 matched, 0 stranded), 1 real"),
  )
  tab = open_log(redirect_log[..2] + rest)
  tab.click("a.example/links")
  expect cost(tab, ".preview") == expected
  expect tab.texts(css(".preview .doubt")) == doubt("2 pages are")
}

test "a preview and the total each count what's in doubt once their exclusions apply" {
  tab = open_log(redirect_log[..3] + ["30 b.example/one b.example/home f4", redirect_log[4]])
  tab.click("a.example/links")
  expect cost(tab, ".preview") == "2 fetches (40%), 2 pages (1 matched, 1 stranded), 2 real"
  expect tab.texts(css(".preview .doubt")) == doubt("2 pages are")
  tab.click("Add this exclusion")
  show_tab(tab, "Exclusions")
  tab.type(field, "b.example/two")
  expect cost(tab, ".preview") == "1 fetches (20%), 1 pages (1 matched, 0 stranded), 1 real"
  expect tab.texts(css(".preview .doubt")) == doubt("1 page is")
  expect tab.texts(css(".together .doubt")) == doubt("2 pages are")
  tab.type(field, "b.example/home")
  tab.click("Add this exclusion")
  expect cost(tab, ".together") == "4 fetches (80%), 4 pages (1 matched, 3 stranded), 4 real"
  expect tab.count(css(".doubt")) == 0
}

test "a cap is previewed, and is still there after a reload" {
  tab = open_log(gig_log)
  tab.click(short_calendar)
  expect tab.value("Cap") == ""
  tab.type("Cap", "2")
  expect cost(tab, ".preview") == "4 fetches (44%), 4 pages (3 matched, 1 stranded), 1 real"
  tab.type("Cap", "1")
  expect cost(tab, ".preview") == "6 fetches (67%), 6 pages (4 matched, 2 stranded), 1 real"
  tab.type("Cap", "4")
  tab.press_in("Cap", "enter")
  tab.reload()
  drop_text(tab, "week.csv", csv_of(gig_log))
  tab.click(short_calendar)
  expect tab.value("Cap") == "4" and tab.is_visible("It's among your exclusions.")
  tab.click("All families")
  tab.click("a.example/gig")
  expect tab.value("Cap") == ""
  show_tab(tab, "Exclusions")
  expect listed(tab) == ["{short_calendar} cap 4"]
  expect cost(tab, ".together") == "1 fetches (11%), 1 pages (1 matched, 0 stranded), 0 real"
}

test "a garbled cap gets a message, and no preview or way to add it" {
  tab = open_log(gig_log)
  tab.click(short_calendar)
  for cap in ["-1", "2.5", "ten", "1000000000"] {
    tab.type("Cap", cap)
    expect tab.texts(css(".mistake"))
      == ["A cap is a whole number of up to nine digits, with no sign or commas."]
    expect cost(tab, ".preview") == "no figures" and tab.count(css(".preview button")) == 0
    tab.press_in("Cap", "enter")
  }

  tab.type("Cap", "999999999")
  expect cost(tab, ".preview") == "0 fetches (0%), 0 pages (0 matched, 0 stranded), 0 real"
  show_tab(tab, "Exclusions")
  expect listed(tab) == []
}

// Day 2 leads to the concert and the soloist, and the news to the fair, so only 46 days go.
test "the chart follows a cap" {
  tab = open_log(small_log())
  tab.click(calendar)
  tab.type("Cap", "2")
  expect bar_count(tab, "solo", ".bright") == 0 and bar_count(tab, "choir", ".bright") == 46
  expect tab.count(css(".forecast")) == 0
  tab.type("Cap", "1")
  expect bar_count(tab, "solo", ".bright") == 2 and tab.is_visible("╌ 5 in all, if excluded")
}
