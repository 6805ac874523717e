import test_tabs { becomes_true, css, open_tab }
import ./helpers/browser {
  Legend, bar_count, cost, drop_text, headline, legend, open_log, show_tab,
}
import ./helpers/logs { calendar, csv_of, small_log }

with test_tabs

const small_headline = "59 fetches in 10 h found 9 new pages. 1 trap wasted 80% of the fetches."

test "the page opens on the sample, with the busiest site first" {
  tab = open_tab("/")
  expect tab.is_visible("A made-up sample week")
  expect tab.texts(css(".lane b"))[0] == "stjudes-choir.example"
}

test "a log's totals and lanes are shown, until the sample is asked for again" {
  tab = open_log(small_log())
  expect headline(tab) == small_headline
  expect legend(tab)
    == Legend { new_pages: 9, seen_before: 2, no_content: 1, wasted: 47, too_soon: 2, dry_hours: 7 }
  expect tab.texts(css(".lane b")) == ["choir", "solo", "blog"]
  expect tab.texts(css(".lane small")) == ["5 new of 53", "3 new of 4", "1 new of 2"]
  shares = tab.bounding_boxes(css(".shares span")).map(box => box.width)
  expect shares.map(width => (width / shares.sum() * 59.0).round()) == [9.0, 2.0, 1.0, 47.0]
  tab.click("Show the sample")
  expect tab.is_visible("A made-up sample week") and not tab.is_visible("Show the sample")
}

test "a file that isn't a log is refused, and the open log stays" {
  tab = open_log(small_log())
  drop_text(tab, "notes.txt", "buy milk")
  expect tab.texts(css(".alert span"))
    == ["notes.txt wasn't opened. Its first line doesn't name a “time” column."]
  expect tab.is_visible("week.csv") and headline(tab) == small_headline
  tab.click("Dismiss")
  expect tab.count(css(".alert")) == 0
}

test "lines that were skipped are owned up to" {
  tab = open_tab("/")
  drop_text(tab, "torn.csv", csv_of(["1 a/ - f"]) + "2,https://a/to")
  tab.click(css("summary", text: "1 line couldn't be read, and is left out"))
  expect tab.texts(css(".skipped li")) == ["Line 3 isn't a whole row."]
  expect headline(tab) == "1 fetch in 0 ms found 1 new page. No traps were found."
  drop_text(tab, "whole.csv", csv_of(["1 a/ - f"]))
  expect tab.count(css(".skipped")) == 0
}

test "the sample can be downloaded, and opens to the same figures" {
  set_time_limit(2m)
  tab = open_tab("/")
  before = legend(tab)
  tab.click("How it works")
  tab.click("Download the sample log")
  tab.click("Close")
  drop_text(tab, "sample-week.csv", tab.downloads()[0].text())
  expect tab.is_visible("sample-week.csv") and legend(tab) == before
}

test "on a phone nothing overflows, and what's picked scrolls into sight" {
  set_time_limit(2m)
  tab = open_log(small_log())
  tab.resize(360, 600)
  tab.click(calendar)
  expect 0.0 <= tab.bounding_box(css("#family-title")).y < 600.0
  show_tab(tab, each("Families", "Bursts", "Dry hours", "Exclusions"))
  expect not tab.overflows_horizontally(css("html"))
  show_tab(tab, "Dry hours")
  tab.click("Thu 1 Jan 10:00")
  expect -1.0 <= tab.bounding_box(css(".curve")).y < 600.0
}

test "a compressed file is refused, and a stray byte costs nothing" {
  tab = open_tab("/")
  tab.add_file("week.csv.gz", "application/gzip", [0x1f, 0x8b, 8, 0])
  tab.drop_files(css(".app"), ["week.csv.gz"])
  expect becomes_true(
    5s,
    () => tab.is_visible("week.csv.gz wasn't opened. It's compressed, so unzip it first."),
  )
  tab.add_file("latin.csv", "text/csv", concat([
    csv_of([]),
    "1,https://a/caf",
    [u8(0xe9)],
    ",,f,w1",
  ]))
  tab.drop_files(css(".app"), ["latin.csv"])
  expect becomes_true(5s, () => tab.texts(css(".lane small")) == ["1 new of 1"])
  expect tab.count(css(".alert")) == 0
}

test "times that are centuries apart still draw" {
  tab = open_log(["0 a/ - f1", "9999-12-31T23:59:59Z a/x a/ f1"])
  expect tab.texts(css(".lane small")) == ["1 new of 2"] and tab.count(css(".ticks span")) <= 9
  show_tab(tab, "Dry hours")
  tab.click("Fri 31 Dec 23:00")
  expect bar_count(tab, "a", ".bright") == 1
}

test "clicking and typing at random breaks nothing" {
  set_time_limit(3m)
  open_log(small_log()).run_random_steps(60)
}

// A home page, a calendar's day and a concert as JSON Lines, under these names for two fields. Only
// the last two lines have a referrer.
fn concert_json(referrer: Str, fingerprint: Str) -> Text {
  """
    \{"time": 1791158400, "url": "https://a.example/", "{fingerprint}": "home"}
    \{"time": 1791158410, "url": "https://a.example/cal/1", "{referrer}": "https://a.example/", "{fingerprint}": "empty"}
    \{"time": 1791158420, "url": "https://a.example/concert", "{referrer}": "https://a.example/cal/1", "{fingerprint}": "concert"}
    """
}

test "JSON Lines that never name a referrer or a fingerprint are refused, and the open log stays" {
  (referrer, fingerprint, missing) = each(
    ("referrer", "sha256", "fingerprint"),
    ("source", "fingerprint", "referrer"),
    ("source", "sha256", "referrer"),
  )
  tab = open_log(small_log())
  drop_text(tab, "other.jsonl", concert_json(referrer, fingerprint))
  expect tab.texts(css(".alert span"))
    == ["other.jsonl wasn't opened. No line has a “{missing}” field."]
  expect tab.is_visible("week.csv") and headline(tab) == small_headline
}

test "a field may be null, or left out of some lines" {
  tab = open_tab("/")
  drop_text(tab, "concert.jsonl", concert_json("referrer", "fingerprint"))
  expect legend(tab).new_pages == 3
  tab.click(`a.example/cal/{n}`)
  expect cost(tab, ".preview") == "2 fetches (67%), 2 pages (1 matched, 1 stranded), 2 real"
  drop_text(
    tab,
    "home.jsonl",
    `{"time": 1791158400, "url": "https://a.example/", "referrer": null, "fingerprint": "home"}`,
  )
  expect tab.is_visible("home.jsonl") and legend(tab).new_pages == 1
}

// A blog's 40 posts, and then 60 more that have this status and an empty body's fingerprint.
fn outage_csv(status: Str) -> Text {
  lines = List.filled_by(100, n => {
    referrer = if n == 0 { "" } else { "https://blog.example/post/{n}" }
    answer = if n < 40 { "post{n},200" } else { "d41d,{status}" }
    "{1_791_190_800 + 10 * n},https://blog.example/post/{n + 1},{referrer},{answer}\n"
  })

  "time,url,referrer,fingerprint,status\n{lines.join("")}"
}

test "an outage whose status is a word for failure is no trap" {
  tab = open_tab("/")
  for status in ["timeout", "ConnectionError", "FETCH_FAILED", "ETIMEDOUT"] {
    drop_text(tab, "{status}.csv", outage_csv(status))
    expect tab.is_visible("{status}.csv")
    expect headline(tab) == "100 fetches in 16 min found 40 new pages. No traps were found."
    expect legend(tab) == Legend { new_pages: 40, no_content: 60 }
  }
}

test "empty pages whose status doesn't say that they failed are a trap" {
  tab = open_tab("/")
  for status in ["ok", "fetched", "200 no error"] {
    drop_text(tab, "{status}.csv", outage_csv(status))
    expect tab.is_visible("{status}.csv")
    expect headline(tab)
      == "100 fetches in 16 min found 41 new pages. 1 trap wasted 59% of the fetches."
  }
}

test "a null in JSON Lines isn't filled in from another field" {
  tab = open_tab("/")
  drop_text(
    tab,
    "nulls.jsonl",
    """
      \{"time":1791190800,"url":"https://a.example/","referrer":null,"via":"seed","fingerprint":"f","hash":"1a"}
      \{"time":1791190805,"url":"https://a.example/gone","referrer":"https://a.example/","via":"link","fingerprint":null,"hash":"2b"}
      \{"time":1791190810,"url":"https://a.example/lost","referrer":"https://a.example/","via":"link","fingerprint":null,"hash":"3c"}
      \{"time":1791190815,"url":"https://a.example/now","via":"https://a.example/","hash":"4d"}
      """,
  )
  expect legend(tab) == Legend { new_pages: 2, no_content: 2 }
  expect tab.texts(css(".lane small")) == ["2 new of 4"] and tab.count(css(".skipped")) == 0
}
