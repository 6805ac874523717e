import ../helpers/reports { crawl_of }

fn entrance_names(lines: [Text]) -> List<Text> {
  crawl = crawl_of(lines)
  Web.of(crawl).entrances.map(page => crawl.pages[page].address().text()).sorted()
}

test "seeds are entrances, and so are referrers from before the log began" {
  expect entrance_names(["1 a/ - f", "2 a/x a/ f", "3 b/x b/never f"]) == ["a/", "b/never"]
  expect entrance_names(["1 a/x a/old f", "2 a/old a/x f"]) == ["a/old"]
}

test "of two fetches at one time, the earlier line says whether the page is a seed" {
  expect entrance_names(["1 a/ - f", "2 a/x a/ f", "2 a/x - f"]) == ["a/"]
  expect entrance_names(["1 a/ - f", "2 a/x - f", "2 a/x a/ f"]) == ["a/", "a/x"]
}

test "a referrer that's logged just after its link, in the same second, is no entrance" {
  expect entrance_names(["1 a/y a/x f", "1 a/x a/ f", "1 a/ - f"]) == ["a/"]
}

test "pages that only name each other still have a way in" {
  expect entrance_names(["1 a/x a/y f", "1 a/y a/x f", "1 a/self a/self f"]) == ["a/self", "a/y"]
}

test "a page that's only reached through a circle is no entrance, though it's named early" {
  expect entrance_names(["1 a/w a/z f", "1 a/z a/x f", "1 a/x a/y f", "1 a/y a/x f"]) == ["a/x"]
}

test "a circle that another circle leads to needs no way in of its own" {
  upper: List<Text> = ["1 a/x a/y f", "1 a/y a/x f"]
  lower: List<Text> = ["1 b/x b/y f", "1 b/y b/x f"]
  expect entrance_names(each(upper + lower, lower + upper) + ["2 b/x a/x f"]) == ["a/y"]
}

// The entrances, and then each assumed redirect, as the log spells them.
fn ways_in(lines: [Text]) -> List<Text> {
  crawl = crawl_of(lines)
  web = Web.of(crawl)
  var found = web.entrances.map(page => crawl.pages[page].url).sorted()
  for page, origin in web.origins {
    :redirect(source) = origin else continue
    found.push("{crawl.pages[crawl.fetches[source].page].url} to {crawl.pages[page].url}")
  }

  found
}

test "each spelling that turns up unlinked is redirected to from the one that was fetched first" {
  expect ways_in(["1 http://a/ - -", "1 a/ - f", "2 a/x www.a/ f", "3 a:81/ a/x f"])
    == ["http://a/", "http://a/ to https://a/", "http://a/ to https://www.a/"]
  expect ways_in(["1 a/ - f", "1 http://a/ - f"]) == ["https://a/", "https://a/ to http://a/"]
}

test "a spelling that's named before its address is fetched is an entrance, with no redirect" {
  expect ways_in(["1 a/x a/ f", "2 http://a/ a/x f", "3 a/ - f", "4 a/y a/ f"]) == ["https://a/"]
}

test "a circle that's closed by an assumed redirect is entered by its first page to be named" {
  expect ways_in(["1 http://a/ a/ f"]) == ["https://a/", "http://a/ to https://a/"]
  expect ways_in(["1 http://a/ a/x f", "1 a/ - f", "1 a/x a/ f"])
    == ["https://a/x", "http://a/ to https://a/"]
}

test "with nothing blocked, every page has a route" (rows: List<(u8, u8, u8)>) {
  lines = rows.map(((at, page, from)) => {
    referrer = if from % 7 == 6 { "-" } else { "a/{from % 7}" }
    "{at % 3} a/{page % 5} {referrer} f"
  })

  crawl = crawl_of(lines + ["0 b/ - f"])
  expect not Web.of(crawl).reach(List.filled(crawl.pages.size, false)).has(false)
}

// Each row is a time, a page and a referrer, from so few that they often clash.
test "a page's later fetches with no referrer make no entrance" (rows: List<(u8, u8, u8)>) {
  var lines: List<Text> = ["0 b/ - f"], without_revisits = copy lines
  for line, (at, page, from) in rows {
    referrer = if from % 8 > 5 { "-" } else { "a/{from % 8}" }
    is_revisit = rows[..line].any(it => it.1 % 5 == page % 5 and it.0 % 3 == at % 3)
      or rows.any(it => it.1 % 5 == page % 5 and it.0 % 3 < at % 3)
    lines.push("{at % 3} a/{page % 5} {referrer} f")
    if referrer != "-" or not is_revisit { without_revisits.push(lines[lines.size - 1]) }
  }

  expect entrance_names(lines) == entrance_names(without_revisits)
}
