// A pattern is chosen once, however its escapes are spelled.
import test_tabs { BrowserTab, css }
import ../helpers/browser { add_exclusion, cost, drop_text, listed, open_log, show_tab }
import ../helpers/logs { csv_of, folder_log }

with test_tabs

const cafe = `a.example/caf%C3%A9/{n}`

fn cafe_log() -> List<Text> { folder_log("café", 4) }

// Loads the page afresh, as a later visit does.
fn reopen(tab: BrowserTab) {
  tab.reload()
  drop_text(tab, "week.csv", csv_of(cafe_log()))
  show_tab(tab, "Exclusions")
}

test "a family's cap replaces an exclusion that was typed without its escapes" {
  tab = open_log(cafe_log())
  show_tab(tab, "Exclusions")
  add_exclusion(tab, `a.example/café/{n}`, "")
  add_exclusion(tab, "a.example/other", "")
  show_tab(tab, "Families")
  tab.click(cafe)
  tab.type("Cap", "4")
  expect cost(tab, ".preview") == "56 fetches (92%), 56 pages (56 matched, 0 stranded), 0 real"
  expect tab.texts(css(".safe-cap b")) == ["The safe cap is 4,"]
  tab.click("Add this exclusion")
  show_tab(tab, "Exclusions")
  expect listed(tab) == ["{cafe} cap 4", "a.example/other outright"]
  expect cost(tab, ".together") == "56 fetches (92%), 56 pages (56 matched, 0 stranded), 0 real"
  tab.click("Download for your crawler")
  tab.click("Download the caps")
  [outright, caps] = tab.downloads().map(file => file.text()) else panic("two files")
  expect outright.lines().size == 1 and outright.contains("/other")
  expect caps.lines().size == 1 and caps.starts_with("4\t") and caps.contains("/caf")
}

test "a trap that's chosen in another spelling has its cap filled in, and isn't capped again" {
  tab = open_log(cafe_log())
  show_tab(tab, "Exclusions")
  add_exclusion(tab, `a.example/caf%c3%a9/{n}`, "10")
  show_tab(tab, "Families")
  tab.click(cafe)
  expect tab.value("Cap") == "10"
  show_tab(tab, "Exclusions")
  tab.click("Cap every trap")
  expect tab.texts(css(".every-trap [role=status]"))[0].starts_with("Added 0 and skipped 1.")
  expect cost(tab, ".together") == "50 fetches (82%), 50 pages (50 matched, 0 stranded), 0 real"
}

test "two saved spellings are one exclusion, with the lower one's cap in the higher one's place" {
  tab = open_log(cafe_log())
  tab.store(
    :local,
    "exclusions",
    `{"patterns":["a.example/café/{n}","a.example/other","a.example/caf%C3%A9/{n}"],`
      + `"caps":{"a.example/caf%C3%A9/{n}":4}}`,
  )
  reopen(tab)
  expect listed(tab) == ["{cafe} cap 4", "a.example/other outright"]
  expect cost(tab, ".together") == "56 fetches (92%), 56 pages (56 matched, 0 stranded), 0 real"
  tab.click("Remove {cafe}")
  reopen(tab)
  expect listed(tab) == ["a.example/other outright"]
  add_exclusion(tab, "a.example/~ann/**", "")
  add_exclusion(tab, "a.example/%7Eann/**", "3")
  expect listed(tab) == ["a.example/other outright", "a.example/~ann/** cap 3"]
}
