import test_tabs { css, open_tab, role }
import ./pages { calendar, drop_text, open_log, show_tab, small_log }
import ./rules/helpers { csv_of }

with test_tabs

const small_headline = "59 fetches in 10 h found 9 new pages. 1 trap wasted 80% of the fetches."

test "the page opens on the sample, with the busiest site first" {
  tab = open_tab("/")
  expect tab.is_visible("A made-up sample week")
  expect tab.texts(css(".lane b"))[0] == "stjudes-choir.example"
}

test "a log's totals and lanes are shown, until the sample is asked for again" {
  tab = open_log(small_log())
  expect tab.texts(css(".headline")) == [small_headline]
  expect tab.texts(css(".summary li")) == [
    "New page 9",
    "Seen before 2",
    "No content 1",
    "Wasted in a trap 47",
    "Too soon 2",
    "Dry hours 7",
  ]
  expect tab.texts(css(".lane b")) == ["choir", "solo", "blog"]
  expect tab.texts(css(".lane small")) == ["5 new of 53", "3 new of 4", "1 new of 2"]
  tab.click("Show the sample")
  expect tab.is_visible("A made-up sample week") and not tab.is_visible("Show the sample")
}

test "a file that isn't a log is refused, and the open log stays" {
  tab = open_log(small_log())
  drop_text(tab, "notes.txt", "buy milk")
  expect tab.texts(css(".alert span"))
    == ["notes.txt wasn't opened. Its first line doesn't name a “time” column."]
  expect tab.is_visible("week.csv") and tab.texts(css(".headline")) == [small_headline]
  tab.click("Dismiss")
  expect tab.count(css(".alert")) == 0
}

test "lines that were skipped are owned up to" {
  tab = open_tab("/")
  drop_text(tab, "torn.csv", csv_of(["1 a/ - f"]) + "2,https://a/to")
  tab.click(css("summary", text: "1 line couldn't be read, and is left out"))
  expect tab.texts(css(".skipped li")) == ["Line 3 isn't a whole row."]
  expect tab.texts(css(".headline")) == ["1 fetch in 0 ms found 1 new page. No traps were found."]
  drop_text(tab, "whole.csv", csv_of(["1 a/ - f"]))
  expect tab.count(css(".skipped")) == 0
}

test "the sample can be downloaded, and opens to the same figures" {
  set_time_limit(2m)
  tab = open_tab("/")
  figures = tab.texts(css(".summary li"))
  tab.click("How it works")
  tab.click("Download the sample log")
  tab.click("Close")
  drop_text(tab, "sample-week.csv", tab.downloads()[0].text())
  expect tab.is_visible("sample-week.csv") and tab.texts(css(".summary li")) == figures
}

test "on a phone nothing overflows, and what's picked scrolls into sight" {
  tab = open_log(small_log())
  tab.resize(360, 600)
  tab.click(calendar)
  expect 0.0 <= tab.bounding_box(css("#family-title")).y < 600.0
  show_tab(tab, each("Families", "Bursts", "Dry hours", "Exclusions"))
  expect not tab.overflows_horizontally(css("html"))
  show_tab(tab, "Dry hours")
  tab.click("Thu 1 Jan 10:00")
  expect -1.0 <= tab.bounding_box(css(".curve")).y < 600.0
}
