import ../helpers/reports { crawl_of }

// Each page that has a place, in the order of their places.
fn places_in(lines: [Text], text: Str) -> Text {
  crawl = crawl_of(lines)
  places = Lineup.of(crawl).places(crawl, Pattern.read(text) else panic("a pattern"))
  named = List.filled_by(places.size, page => (places[page], crawl.pages[page].url))
  placed = named.filter(it => it.0 > 0).sorted()
  placed.map(it => "{it.0} {it.1.replace("https://", "")}").join(", ")
}

test "places go by time, then by line, with a line's referrer before its own address" {
  lines: List<Text> = ["3 a/1 a/ f", "2 a/2 a/3 f", "2 a/4 a/2 f", "1 a/ - f", "4 a/3 a/1 f"]
  expect places_in(lines, `a/{n}`) == "1 a/3, 2 a/2, 3 a/4, 4 a/1"
}

test "a referrer that's never fetched takes a place, and so does a fetch with no content" {
  expect places_in(["1 a/x a/9 f", "2 a/1 a/x -", "3 a/2 a/x f"], `a/{n}`) == "1 a/9, 2 a/1, 3 a/2"
}

test "each site is counted by itself, and an address's spellings share a place" {
  lines: List<Text> = ["1 a/1 - f", "2 b/7 a/1 f", "3 www.a/1 b/7 f", "4 a:81/2 - f", "5 b/1 - f"]
  expect places_in(lines, `*/{n}`) == "1 a/1, 1 b/7, 1 www.a/1, 2 a:81/2, 2 b/1"
  expect places_in(lines, "c") == ""
}
