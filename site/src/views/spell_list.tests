import test_tabs { css }
import ../helpers/browser { open_log, period, show_tab }
import ../helpers/logs { small_log }

with test_tabs

test "the dry spells are listed with what they cost, and picking one zooms to it" {
  tab = open_log(small_log())
  tab.click("Dry hours 7")
  expect tab.texts(css(".lead"))
    == ["In 7 hours the crawler ran and found nothing new, at a cost of 37 fetches."]
  expect tab.texts(css("tbody .row-link"))
    == ["Thu 1 Jan 05:00", "Thu 1 Jan 02:00", "Thu 1 Jan 10:00"]
  expect tab.texts(css("tbody td:not(:first-child)")) == ["4", "24", "2", "12", "1", "1"]
  expect tab.texts(css("tbody .under"))[1..]
    == [`100% went to choir /cal/{n}`, "100% went to blog /dead"]
  tab.click("Thu 1 Jan 02:00")
  expect period(tab) == "Thu 1 Jan 01:30 – 04:30"
}

test "a log with no dry hours says so" {
  tab = open_log(["1 a/ - f"])
  show_tab(tab, "Dry hours")
  expect tab.is_visible("Every hour in which the crawler ran found at least one new page.")
}
