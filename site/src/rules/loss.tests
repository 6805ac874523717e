import random
import ../helpers/reports { exclusion_of, report_of }

const choir: List<Text> = [
  "1 a/ - home",
  "2 a/cal/1 a/ empty",
  "3 a/cal/2 a/cal/1 empty",
  "4 a/concert a/cal/1 concert",
  "5 a/fair a/cal/2 fair",
  "6 b/ a/concert soloist",
  "7 a/print a/cal/2 home",
  "8 a/news a/ news",
  "9 a/fair a/news fair",
  "10 a/cal/1 a/ empty",
]

fn patterns(texts: [Text]) -> List<Exclusion> { texts.map(text => exclusion_of(text)) }

fn summary(crawl: Crawl, loss: Loss) -> Text {
  real = loss.real_pages.map(index => crawl.pages[crawl.fetches[index].page].address().text())
  "{loss.excluded}+{loss.stranded} pages, {loss.fetches} fetches: {real.join(" ")}"
}

fn total_of(lines: [Text], texts: [Text]) -> Text {
  report = report_of(lines)
  summary(report.crawl, total(report, patterns(texts)))
}

test "pages behind an exclusion are stranded, unless another logged link leads to them" {
  expect total_of(choir, ["a/cal/*"]) == "2+3 pages, 6 fetches: a/cal/1 a/concert b/"
  expect total_of(choir, ["a/news"]) == "1+0 pages, 1 fetches: a/news"
  expect total_of(choir, ["c"]) == "0+0 pages, 0 fetches: "
}

test "two exclusions can strand a page that neither does alone" {
  report = report_of(choir)
  [calendar, news] = patterns(["a/cal/*", "a/news"]) else panic("two patterns")
  expect summary(report.crawl, preview(report, [calendar], news).loss)
    == "1+1 pages, 3 fetches: a/fair a/news"
}

test "a cap keeps the first addresses with all of their fetches, and what they lead to" {
  expect total_of(choir, ["a/cal/* 1"]) == "1+1 pages, 2 fetches: "
  expect total_of(choir, ["a/cal/* 2"]) == "0+0 pages, 0 fetches: "
}

test "an address that's excluded still takes its place, and one within the cap can be stranded" {
  lines: List<Text> = ["1 a/ - f", "2 a/1 a/ f", "3 a/2 a/1 f", "4 a/3 a/ f"]
  expect total_of(lines, ["a/1", `a/{n} 2`]) == "2+1 pages, 3 fetches: "
}

test "pages that link to each other don't keep each other in" {
  ring: List<Text> = ["1 a/ - f", "2 a/door a/ f", "3 a/x a/door f", "4 a/y a/x f", "5 a/x a/y f"]
  expect total_of(ring, ["a/door"]) == "1+2 pages, 4 fetches: "
}

test "a referrer that was never fetched can be excluded, but isn't counted" {
  expect total_of(["1 a/x b/ring f"], ["b"]) == "0+1 pages, 1 fetches: a/x"
}

// A crawler that follows redirects may log a page as its own referrer.
test "a page that names itself doesn't hide the loss of what's behind it" {
  lines: List<Text> = [
    "1 a/photos a/concert photos",
    "1 a/concert a/cal concert",
    "1 a/cal a/cal empty",
  ]
  expect total_of(lines, ["a/cal"]) == "1+2 pages, 3 fetches: a/photos a/concert a/cal"
}

test "a referrer under other escapes doesn't hide the loss of what it links to" {
  lines: List<Text> = ["1 a/ - home", "2 a/cal a/ empty", "3 b/%7eann a/cal ann", "4 b/x b/~ann x"]
  expect total_of(lines, ["a/cal"]) == "1+2 pages, 3 fetches: a/cal b/~ann b/x"
}

fn doubt_of(lines: [Text], texts: [Text]) -> Size {
  total(report_of(lines), patterns(texts)).in_doubt
}

test "a page falls into doubt when its route from a seed is cut, and out of it when it's lost" {
  lines: List<Text> = ["1 a/ - f", "2 b/ a/ f", "3 b/ c/old f", "4 b/x b/ f", "5 b/x b/ f"]
  expect doubt_of(lines, []) == 0 and doubt_of(lines, ["c"]) == 0
  expect doubt_of(lines, ["a"]) == 2
  expect doubt_of(lines, ["a", "b/x"]) == 1 and doubt_of(lines, ["a", "c"]) == 0
}

test "a seed is no less one for being named before it's fetched" {
  expect doubt_of(["1 a/x a/ f", "2 a/ - f"], []) == 0
  expect doubt_of(["1 a/x a/ f", "2 http://a/ - f", "3 a/ - f"], []) == 2
}

const spellings: List<Text> = ["https://a", "http://a", "https://www.a", "https://a:8080"]

// The crawler always asks for a page in one way, and may be redirected to any other. Those are the
// spellings that it then names as referrers, and revisits with no referrer.
test "the real pages that are lost don't depend on where a crawler was redirected" (seed: u32) {
  var dice = random.new(seed)
  var plain = List<Text>(), redirected = List<Text>(), fetched = List<Int>()
  for at in 0..1 + dice.below(20) {
    page = dice.below(8)
    asked = "{at} {spellings[page % spellings.size]}/{page}"
    spelling = spellings[dice.below(spellings.size)]
    if fetched.is_empty() or dice.chance(0.3) {
      plain.push("{at} a/{page} - f{page}")
      line = if fetched.has(page) { "{at} {spelling}/{page}" } else { asked }
      redirected.push("{line} - f{page}")
    } else {
      from = fetched[dice.below(fetched.size)]
      plain.push("{at} a/{page} a/{from} f{page}")
      redirected.push("{asked} {spelling}/{from} f{page}")
    }

    fetched.push(page)
  }

  for page in 0..8 {
    expect total_of(redirected, ["a/{page}"]).cut(':').1 == total_of(plain, ["a/{page}"]).cut(':').1
  }
}
