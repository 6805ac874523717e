import test_tabs { BrowserTab, css }
import ../helpers/browser {
  Legend, add_exclusion, bar_count, bursts, cost, drawing, drop_text, headline, legend, open_log,
  period, readout, show_tab,
}
import ../helpers/logs { chain, csv_of, small_log }

with test_tabs

const whole_log = "The curve, the dry hours, Families and Exclusions still cover the whole log."

// Two named workers and a nameless one, on three sites.
const crew_log: List<Text> = [
  "2026-10-05T09:00:00Z a.example/ - f1 w2",
  "2026-10-05T09:00:10Z a.example/news a.example/ f2 w2",
  "2026-10-05T09:00:10.400Z a.example/about a.example/ f2 w2",
  "2026-10-05T09:00:20Z b.example/ a.example/ g1 w10",
  "2026-10-05T09:00:30Z b.example/gone b.example/ - w10",
  "2026-10-05T09:00:31.500Z b.example/links b.example/ g2 w10",
  "2026-10-05T09:00:40Z c.example/ b.example/links h1 -",
  "2026-10-05T09:05:00Z a.example/now a.example/ f3 w10",
]

// The same, and then w3 spends ten minutes in a calendar.
fn trapped_log() -> List<Text> {
  ten_past_nine = 1_791_191_400
  crew_log + chain(
    "d.example/cal",
    60,
    "a.example/",
    start: ten_past_nine,
    seconds_apart: 10,
    worker: "w3",
  )
}

fn pick(tab: BrowserTab, worker: Str) { tab.type("Worker", worker) }

fn offered(tab: BrowserTab) -> List<Text> { tab.texts(css(".worker-choice option")) }

fn lanes(tab: BrowserTab) -> List<Text> {
  (sites, counts) = (tab.texts(css(".lane b")), tab.texts(css(".lane small")))
  List.filled_by(sites.size, at => "{sites[at]} {counts[at]}")
}

test "a log opens on all of its workers, which are offered in order of name" {
  tab = open_log(crew_log)
  expect offered(tab) == ["All workers", "w2", "w10", "No name"]
  expect tab.texts(css(".worker-choice option:checked")) == ["All workers"]
  expect headline(tab) == "8 fetches in 5 min found 6 new pages. No traps were found."
  expect legend(tab) == Legend { new_pages: 6, seen_before: 1, no_content: 1, too_soon: 1 }
    and not tab.is_visible(whole_log)
  expect tab.count(css(".lane")) == 3 and tab.is_visible("Bursts 1")
}

test "the headline, its bar and the legend count one worker's fetches" {
  tab = open_log(crew_log)
  pick(tab, "w2")
  expect headline(tab) == "w2: 3 fetches found 2 new pages. Traps wasted 0% of its fetches."
  expect legend(tab) == Legend { new_pages: 2, seen_before: 1, too_soon: 1 }
    and tab.is_visible(whole_log)
  shares = tab.bounding_boxes(css(".shares span")).map(box => box.width)
  expect shares.map(width => (width / shares.sum() * 30.0).round()) == [20.0, 10.0]
  expect tab.texts(css(".total")) == ["6", "0"]
  pick(tab, "No name")
  expect headline(tab) == "No name: 1 fetch found 1 new page. Traps wasted 0% of its fetches."
  pick(tab, "w10")
  expect headline(tab) == "w10: 4 fetches found 3 new pages. Traps wasted 0% of its fetches."
  expect legend(tab) == Legend { new_pages: 3, no_content: 1 }
  pick(tab, "All workers")
  expect legend(tab) == Legend { new_pages: 6, seen_before: 1, no_content: 1, too_soon: 1 }
    and not tab.is_visible(whole_log)
}

test "the share that traps wasted is of the worker's own fetches" {
  tab = open_log(trapped_log())
  expect offered(tab) == ["All workers", "w2", "w3", "w10", "No name"]
  pick(tab, "w3")
  expect headline(tab) == "w3: 60 fetches found 1 new page. Traps wasted 98% of its fetches."
  expect legend(tab) == Legend { new_pages: 1, wasted: 59 }
  pick(tab, "w2")
  expect legend(tab) == Legend { new_pages: 2, seen_before: 1, too_soon: 1 }
}

// In the small log, w2's one fetch comes 400 ms after w1's.
test "a fetch is too soon after another worker's, and the dry hours are the whole log's" {
  tab = open_log(small_log())
  pick(tab, "w2")
  expect legend(tab) == Legend { new_pages: 1, too_soon: 1, dry_hours: 7 }
    and tab.is_visible("Dry hours 7")
  expect tab.texts(css(".caption")) == ["2 h of nothing new", "4 h of nothing new"]
}

test "each log opens on all workers, and the choice isn't saved" {
  set_time_limit(2m)
  tab = open_log(crew_log)
  pick(tab, "w2")
  tab.click("Show the sample")
  expect offered(tab) == ["All workers", "worker-1", "worker-2", "worker-3", "worker-4"]
  expect tab.texts(css(".worker-choice option:checked")) == ["All workers"]
  expect headline(tab).starts_with("19,550 fetches in ")
  pick(tab, "worker-4")
  tab.reload()
  expect headline(tab).starts_with("19,550 fetches in ")
}

test "a log with one worker, or no field for it, has no choice" {
  tab = open_log(crew_log)
  pick(tab, "No name")
  drop_text(
    tab,
    "alone.csv",
    each("time,url,referrer,fingerprint\n0,https://a/,,f1\n9,https://a/x,,f2\n", csv_of([
      "0 a/ - f1 w2", "9 a/x - f2 w2",
    ])),
  )
  expect tab.count(css(".worker-choice")) == 0
  expect headline(tab) == "2 fetches in 9 s found 2 new pages. No traps were found."
}

test "a worker that's called “No name” isn't taken for the nameless one" {
  tab = open_log(crew_log)
  drop_text(
    tab,
    "odd.csv",
    csv_of(["0 a/ - f -"]) + "1,https://a/,,f,No name\n2,https://a/,,f,All workers\n",
  )
  expect offered(tab) == ["All workers", "“All workers”", "“No name”", "No name"]
  pick(tab, "“No name”")
  expect headline(tab) == "“No name”: 1 fetch found 0 new pages. Traps wasted 0% of its fetches."
}

test "on a phone the choice needs no sideways scrolling, however long a name is" {
  name = "crawler".repeat(30)
  tab = open_log(crew_log + ["2026-10-05T09:06:00Z a.example/ - f1 {name}"])
  tab.resize(390, 800)
  pick(tab, name)
  show_tab(tab, "Bursts")
  expect not tab.overflows_horizontally(css(".panel"))
  box = tab.bounding_box(css(".worker-choice select"))
  expect 0.0 <= box.x and box.x + box.width <= 390.0 and not tab.overflows_horizontally(css("html"))
  expect box.y < tab.bounding_box(css(".curve")).y
}

test "the lanes have only the worker's sites, in the log's order, and only its fetches" {
  tab = open_log(crew_log)
  pick(tab, "w2")
  expect lanes(tab) == ["a.example 2 new of 3"] and bar_count(tab, "a.example", ".bright") == 3
  pick(tab, "No name")
  expect lanes(tab) == ["c.example 1 new of 1"]
  pick(tab, "w10")
  expect lanes(tab) == ["a.example 1 new of 1", "b.example 2 new of 3"]
  expect bar_count(tab, "a.example", ".bright") == 1 and drawing(tab, "a.example", ".links") == ""
  pick(tab, "All workers")
  expect lanes(tab) == ["a.example 3 new of 4", "b.example 2 new of 3", "c.example 1 new of 1"]
}

// At the soloist's site, w1 has the first and last fetches of the four in one bar.
test "a bar, its flag, its readout and the scale leave out other workers' fetches" {
  tab = open_log(small_log())
  pick(tab, "w1")
  tab.point_at(css("[aria-label='Fetches from solo']"), 404.0, 20.0)
  expect readout(tab) == ["Thu 1 Jan 04:00 – 04:05", "New page 1", "Seen before 1", "solo/"]
  expect drawing(tab, "solo", ".flags") == ""
  pick(tab, "w2")
  expect drawing(tab, "solo", ".flags") == "M404.9 4h0"
  expect tab.has_text(css(".scale"), "The tallest is 1 fetch,")
}

test "a dot keeps its row, and its red line goes back to a fetch that can't be pointed at" {
  tab = open_log(small_log())
  show_tab(tab, "Bursts")
  tab.click("solo at Thu 1 Jan 04:01")
  pick(tab, "w2")
  expect drawing(tab, "solo", ".dots") == "M490.0 22.0h0"
  expect drawing(tab, "solo", ".links") == "M450.0 10.0L490.0 22.0"
  tab.point_at(css("[aria-label='Fetches from solo']"), 450.0, 10.0)
  expect readout(tab) == []
  tab.point_at(css("[aria-label='Fetches from solo']"), 490.0, 22.0)
  expect readout(tab)
    == ["Thu 1 Jan 04:01:40.400 by w2", "solo/a", "New page", "400 ms after the site's last fetch"]
}

test "the keys reach only the worker's fetches" {
  tab = open_log(crew_log)
  tab.press_in("Lanes", "shift+right")
  expect readout(tab)[1] == "Mon 5 Oct 09:00:00.000 by w2"
  pick(tab, "w10")
  expect readout(tab) == []

  var reached = List<Text>()
  for key in [
    "left", "left", "right", "down", "down", "right", "left", "left", "left", "up", "up",
  ] {
    tab.press_in("Lanes", "shift+{key}")
    stop = readout(tab)[..2].join(" ")
    if reached.last() != stop { reached.push(stop) }
  }

  expect reached == [
    "a.example Mon 5 Oct 09:05:00.000 by w10",
    "b.example Mon 5 Oct 09:00:31.500 by w10",
    "b.example Mon 5 Oct 09:00:30.000 by w10",
    "b.example Mon 5 Oct 09:00:20.000 by w10",
    "a.example Mon 5 Oct 09:05:00.000 by w10",
  ]
}

test "a family opens though its site has no lane, and stays open with what was typed" {
  tab = open_log(trapped_log())
  pick(tab, "w2")
  expect lanes(tab) == ["a.example 2 new of 3"]
  expect tab.texts(css("tbody tr:first-child .verdict")) == ["Trap"]
  tab.click(`d.example/cal/{n}`)
  expect tab.value("Pattern to exclude") == `d.example/cal/{n}`
  expect tab.texts(css(".worker-choice option:checked")) == ["w2"]
  expect lanes(tab) == ["a.example 2 new of 3"]
  tab.type("Cap", "7")
  family = tab.texts(css(".family"))
  pick(tab, "w3")
  expect tab.value("Cap") == "7" and tab.texts(css(".family")) == family
  expect tab.texts(css(".marked b")) == ["d.example"]
}

test "switching keeps the zoom, the typed pattern and its preview" {
  tab = open_log(crew_log)
  whole = period(tab)
  tab.click("Zoom in")
  zoomed = period(tab)
  show_tab(tab, "Exclusions")
  tab.type("Pattern to exclude", "b.example/links")
  for worker in ["All workers", "w2", "w10"] {
    pick(tab, worker)
    expect period(tab) == zoomed and zoomed != whole
    expect tab.value("Pattern to exclude") == "b.example/links"
    expect cost(tab, ".preview") == "2 fetches (25%), 2 pages (1 matched, 1 stranded), 2 real"
  }
}

test "the Bursts tab lists the worker's own, and switching keeps the polite gap" {
  tab = open_log(crew_log)
  show_tab(tab, "Bursts")
  pick(tab, "w2")
  expect bursts(tab) == ["a.example 2 400 ms"]
  pick(tab, "No name")
  expect bursts(tab) == []
  pick(tab, "w10")
  expect bursts(tab) == [] and tab.texts(css(".lead"))[0].starts_with("0 fetches came too soon.")
  tab.type("A polite gap is at least", "2 s")
  expect bursts(tab) == ["b.example 2 1.5 s"] and legend(tab).too_soon == 1
  expect tab.texts(css(".lead"))[0].starts_with("1 fetch came too soon.")
  pick(tab, "All workers")
  expect tab.texts(css(".setting option:checked")) == ["2 s"] and legend(tab).too_soon == 2
  expect bursts(tab) == ["a.example 2 400 ms", "b.example 2 1.5 s"]
}

// Each is polite by its own clock, and w1 only has the burst's first fetch.
test "a burst that workers share is listed in full for each of them" {
  tab = open_log(small_log())
  show_tab(tab, "Bursts")
  for (worker, too_soon) in [("w1", 0), ("w2", 1), ("w3", 1)] {
    pick(tab, worker)
    expect bursts(tab) == ["solo 3 400 ms"] and tab.is_visible("3 workers, each polite alone")
    expect legend(tab).too_soon == too_soon
  }
}

test "a worker's few bursts show, though the list was on a later page" {
  pairs = List.filled_by(120, n => "{n / 2 * 10} a/{n} - f {if n < 2 { "w1" } else { "w2" }}")
  tab = open_log(pairs)
  show_tab(tab, "Bursts")
  tab.click("Next page")
  pick(tab, "w1")
  expect bursts(tab) == ["a 2 0 ms"]
}

test "no worker changes a preview, the total, a download or what's saved" {
  set_time_limit(2m)
  tab = open_log(trapped_log())
  show_tab(tab, "Exclusions")
  add_exclusion(tab, "c.example/", "")
  add_exclusion(tab, `d.example/cal/{n}`, "5")
  tab.type("Pattern to exclude", "b.example/**")
  (panel, saved) = (tab.texts(css(".panel")), tab.stored(:local, "exclusions"))
  expect cost(tab, ".together") == "56 fetches (82%), 56 pages (56 matched, 0 stranded), 1 real"
  expect saved is not none
  for worker in offered(tab) {
    pick(tab, worker)
    expect tab.texts(css(".panel")) == panel and tab.stored(:local, "exclusions") == saved
    tab.click("Download for your crawler")
    tab.click("Download the caps")
  }

  files = tab.downloads().map(file => file.text())
  expect files.size == 10 and files.chunks(2).all(pair => pair == files[..2])
}
