import ../helpers/reports { crawl_of }

test "a page is new the first time that its fingerprint is seen, by the clock and on any site" {
  crawl = crawl_of([
    "30 a/copy a/ home", "10 a/ - home", "20 a/gone a/ -", "40 b/ a/ home", "50 a/ - edited",
  ])
  expect crawl.fetches.map(fetch => crawl.pages[fetch.page].address().text())
    == ["a/", "a/gone", "a/copy", "b/", "a/"]
  expect crawl.finds == [true, false, false, false, true]
}

test "a referrer is the same page as the fetch that it names" {
  crawl = crawl_of(["1 a/x elsewhere/ f1", "2 a/y A/x#part f2"])
  expect crawl.pages.map(page => page.address().text()) == ["a/x", "a/y", "elsewhere/"]
  expect crawl.fetches.map(fetch => fetch.referrer) == [some(2), some(0)]
  expect crawl.sites == ["a"]
}

test "fetches are grouped by site and by family" {
  crawl = crawl_of(["1 a/p/1 - f1", "2 b/p/1 - f2", "3 www.a/p/2 - f3", "4 a/ - f4"])
  expect crawl.grouped(crawl.sites.size, fetch => fetch.site) == [[0, 2, 3], [1]]
  expect crawl.shapes.map(shape => shape.text()) == [`a/p/{n}`, `b/p/{n}`, "a/"]
  expect crawl.grouped(crawl.shapes.size, fetch => fetch.family) == [[0, 2], [1], [3]]
}
