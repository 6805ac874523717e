import ../helpers/reports { crawl_of }

test "a spell ends at an hour with a find, or with no fetches" {
  crawl = crawl_of([
    "0 a/ - home",
    "3599.999 a/ - home",
    "3600 a/ - home",
    "7200 a/cal/1 a/ home",
    "7300 a/cal/2 a/ -",
    "10800 a/cal/3 a/ home",
    "14399 a/news a/ news",
    "14400 a/ - home",
    "21600 a/ - home",
  ])
  spells = spells_of(crawl)
  expect spells.map(it => (it.start / hour, it.end() / hour, it.fetch_count))
    == [(1, 3, 3), (4, 5, 1), (6, 7, 1)]
  expect crawl.shapes[spells[0].busiest_family].text() == `a/cal/{n}`
    and spells[0].busiest_count == 2
}

test "a crawl that finds something every hour has no spells" {
  expect spells_of(crawl_of(["0 a/ - f1", "3600 a/ - f2"])) == []
}
