// The notices about the open log: its skipped lines, and times that may have been misread.
import test_tabs { BrowserTab, css, open_tab }
import ../helpers/browser { drop_text, headline, legend, open_log }
import ../helpers/logs { calendar_log, csv_of }

with test_tabs

test "lines that were skipped are owned up to" {
  tab = open_tab("/")
  drop_text(tab, "torn.csv", csv_of(["1 a/ - f"]) + "2,https://a/to")
  tab.click(css("summary", text: "1 line couldn't be read, and is left out"))
  expect tab.texts(css(".skipped li")) == ["Line 3 isn't a whole row."]
  expect headline(tab) == "1 fetch in 0 ms found 1 new page. No traps were found."
  drop_text(tab, "whole.csv", csv_of(["1 a/ - f"]))
  expect tab.count(css(".skipped")) == 0
}

test "the first eight skipped lines are listed, and the rest are counted" {
  tab = open_tab("/")
  first_eight = List.filled_by(8, at => "Line {at + 3} has a time that can't be read.")
  for (count, expected) in [(11, first_eight + ["And 3 more."]), (8, first_eight)] {
    drop_text(
      tab,
      "{count}.csv",
      csv_of(calendar_log()[..1] + List.filled(count, "soon a.example/x - f")),
    )
    expect tab.texts(css(".skipped summary"))
      == ["{count} lines couldn't be read, and are left out"]
    if not tab.is_visible(first_eight[0]) { tab.click(css(".skipped summary")) }
    expect tab.texts(css(".skipped li")) == expected
  }
}

fn notices(tab: BrowserTab) -> List<Text> { tab.texts(css(".early")) }

fn notice_of(year: Int) -> List<Text> {
  [
    "This log's earliest fetch is in {year}, so its times may have been misread. "
      + "A number is read as Unix seconds or milliseconds.",
  ]
}

test "a date's digits that are run together are read as before, and get a notice" {
  tab = open_log(["202610050900 a/ - f1", "202610051000 a/x a/ f2", "202610051100 a/y a/ f3"])
  expect headline(tab) == "3 fetches in 200 ms found 3 new pages. No traps were found."
  expect legend(tab).too_soon == 2
  expect notices(tab) == notice_of(1976)
}

test "durations get a notice, for as long as their log is open" {
  tab = open_tab("/")
  expect notices(tab) == []
  drop_text(
    tab,
    "durations.csv",
    """
      time,timestamp,url,referrer,fingerprint
      0.2,2026-10-05T09:00:00Z,https://a/,,f1
      0.4,2026-10-05T10:00:00Z,https://a/x,https://a/,f2
      0.6,2026-10-05T11:00:00Z,https://a/y,https://a/,f3
      """,
  )
  expect notices(tab) == notice_of(1970)
  drop_text(tab, "notes.txt", "buy milk")
  expect tab.count(css(".alert")) == 1 and notices(tab) == notice_of(1970)
  tab.click("Dismiss")
  expect notices(tab) == notice_of(1970)
  tab.click("Show the sample")
  expect notices(tab) == []
}

test "the notice is for a log that begins before the year 2000" {
  tab = open_log(["946684799 a/ - f"])
  expect notices(tab) == notice_of(1999)
  drop_text(tab, "later.csv", csv_of(["946684800 a/ - f"]))
  expect tab.is_visible("later.csv") and notices(tab) == []
}

// Each time as it may be written, beside its year in UTC, from the earliest to the latest.
const times: List<(Text, Int)> = [
  ("0", 1970),
  ("20261005", 1970),
  ("202610050900", 1976),
  ("1985-06-01T12:00:00Z", 1985),
  ("2000-01-01T00:30:00+01:00", 1999),
  ("946684799999", 1999),
  ("946684800000", 2000),
  ("1999-12-31T23:30:00-01:00", 2000),
  ("1791190800", 2026),
]

// The time that's tried is on the middle line, and is all that the second worker fetched.
test "the notice goes by the whole log's earliest fetch, however and wherever that's written" {
  set_time_limit(3m)
  tab = open_tab("/")
  for at, (earliest, year) in times[..times.size - 1] {
    lines = [
      "{times[times.size - 1].0} a/ - f1 w1",
      "{earliest} b/ - f2 w2",
      "{times[at + 1].0} a/x a/ f3 w1",
    ]
    drop_text(tab, "{at}.csv", csv_of(lines))
    expect tab.is_visible("{at}.csv") and tab.count(css(".skipped")) == 0
    expected = if year < 2000 { notice_of(year) } else { [] }
    expect notices(tab) == expected
    tab.type("Worker", "w1")
    expect notices(tab) == expected
  }
}
