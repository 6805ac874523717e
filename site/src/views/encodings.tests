// Logs that aren't in UTF-8.
import test_tabs { css, open_tab }
import ../helpers/browser { cost, drop_bytes, legend, show_tab, try_exclusion }
import ../helpers/logs { csv_of, folder_log }

with test_tabs

// "/дом" and "/кот" in Windows-1251, with these fingerprints.
fn cyrillic_log(house: [u8], cat: [u8]) -> List<u8> {
  concat([
    "time,url,referrer,fingerprint\n1791190800,https://a.example/,,f\n",
    "1791190805,https://a.example/",
    [u8(0xe4), 0xee, 0xec],
    ",https://a.example/,",
    house,
    "\n1791190810,https://a.example/tags,https://a.example/,f\n1791190815,https://a.example/",
    [u8(0xea), 0xee, 0xf2],
    ",https://a.example/tags,",
    cat,
  ])
}

test "two addresses in Windows-1251 are two pages, so the loss of one is shown" {
  tab = open_tab("/")
  drop_bytes(tab, "week.csv", cyrillic_log("g1", "g2"))
  show_tab(tab, "Exclusions")
  try_exclusion(tab, "a.example/tags", "")
  expect cost(tab, ".preview") == "2 fetches (50%), 2 pages (1 matched, 1 stranded), 1 real"
  expect tab.texts(css(".preview .address")) == ["/%EA%EE%F2"]
  expect tab.texts(css(".safe-cap b")) == ["The safe cap is 1,"]
  expect tab.count(css(".skipped")) == 0
}

test "fingerprints that differ in a byte that isn't UTF-8 are different pages" {
  tab = open_tab("/")
  drop_bytes(tab, "week.csv", cyrillic_log([0xe9], [0xe8]))
  expect legend(tab).new_pages == 3
}

test "a trap in Latin-1 is excluded by its byte's escape" {
  tab = open_tab("/")
  drop_bytes(tab, "week.csv", csv_of(folder_log("journée", 0)).bytes.replace("é", [0xe9]))
  tab.click(`a.example/journ%E9e/{n}`)
  expect tab.texts(css(".family .verdict")) == ["Trap"]
  expect cost(tab, ".preview") == "60 fetches (98%), 60 pages (60 matched, 0 stranded), 0 real"
  tab.click("Add this exclusion")
  show_tab(tab, "Exclusions")
  tab.click("Download for your crawler")
  expect tab.downloads()[0].text().ends_with(`/journ%[Ee]9e/[0-9]+(#.*)?$` + "\n")
}
