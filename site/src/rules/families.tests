import random
import ../helpers/logs { chain, fingerprints }
import ../helpers/reports { crawl_of }
import ../log/reader
import ./routes { Web, reach_from }

test "a calendar, a diary and an outage have the same shape of address, and one is a trap" {
  lines = chain("a/calendar", 40, "a/calendar/0", start: 1, first: fingerprints("event", 5))
    + chain("b/diary", 40, "b/diary/0", start: 1, first: fingerprints("entry", 40))
    + chain("c/down", 40, "c/down/0", start: 1, rest: "-")
    + ["99 a/calendar/1 - event0"]
  found = families_of(crawl_of(lines))
  expect found.map(it => "{it.verdict.name} {it.fetches.size} {it.address_count} {it.new_pages}")
    == ["trap 41 40 6", "fruitful 40 40 40", "failing 40 40 0"]
  expect found[0].quarters.map(it => (it.new_addresses, it.new_pages))
    == [(10, 6), (10, 0), (10, 0), (10, 0)]
}

test "posts that are fetched again under another spelling aren't lumped in with a calendar" {
  var lines = List.filled_by(80, day => "{1000 + 2 * day} a/calendar/{day} - empty")
  for number, name in "ash box elm fir ivy oak rue yew".words().list() {
    for post in 0..20 {
      at = 20 * number + post
      lines.push("{at} a/{name}/{post} - post{at}")
      lines.push("{1000 + at} http://www.a/{name}/{post} - post{at}")
    }
  }

  expect families_of(crawl_of(lines)).map(it => "{it.shape.text()} {it.verdict.name}")
    == [`a/*/{n} stale`, `a/calendar/{n} trap`]
}

const starts: List<Text> = ["https://", "http://", "https://www.", "http://www.www."]
const ports: List<Text> = ["", "", ":80", ":8080"]
const folders: List<Text> = ["ash", "box", "elm", "fir", "ivy", "oak", "rue", "yew"]

// The calendar has about a quarter of the addresses, which is where it parts from its neighbors.
test "however its addresses are spelled, a log has the same families" (seed: u16) {
  var dice = random.new(seed), plain = List<Text>(), respelled = List<Text>()
  var answered = Set<Text>(), tried = Set<Text>()
  for at in 0..dice.below(400) {
    site = if dice.chance(0.1) { "notes.a" } else { "a" }
    path = if dice.chance(0.2) {
      "/calendar/{dice.below(100)}"
    } else {
      "/{folders[dice.below(folders.size)]}/{dice.below(20)}"
    }

    content = if dice.chance(0.2) { "-" } else { "f{dice.below(20)}" }
    spelling = "{starts[dice.below(starts.size)]}{site}{ports[dice.below(ports.size)]}"
    plain.push("{at} {site}{path} - {content}")
    respelled.push("{at} {spelling}{path} - {content}")
    tried.add("{site}{path}")
    if content != "-" { answered.add("{site}{path}") }
  }

  if plain.is_empty() { return }
  found = families_of(crawl_of(respelled))
  expect found.sum(it => Int(it.address_count)) == tried.size
  expect found.flat_map(it => it.quarters).sum(it => Int(it.new_addresses)) == answered.size
  expect found == families_of(crawl_of(plain))
}

fn trail_of(lines: [Text], shape: Str) -> List<Text> {
  crawl = crawl_of(lines)
  found = families_of(crawl)
  family = found.first_where(it => it.shape.text() == shape) else panic("no such family")
  family.trail(crawl, Web.of(crawl).origins).map(step => crawl.pages[step.page].address().text())
}

test "a trail follows the first link to each page, and not a later one" {
  lines: List<Text> = [
    "1 a/ - f1",
    "2 a/links a/ f2",
    "3 b/cal/1 a/links f3",
    "4 a/links b/cal/1 f2",
    "5 b/cal/2 a/ f3",
  ]
  expect trail_of(lines, `b/cal/{n}`) == ["a/", "a/links", "b/cal/1"]
  expect trail_of(lines, "a/") == ["a/"]
}

test "a trail ends at the link into the family, though a later day is logged in the same second" {
  expect trail_of(["0 a/ - f", "1 a/cal/2 a/cal/1 f", "1 a/cal/1 a/ f"], `a/cal/{n}`)
    == ["a/", "a/cal/1"]
}

test "a trail ends at a page that was never fetched, or where it would go round in a circle" {
  expect trail_of(["1 a/x b/ring f1"], "a/x") == ["b/ring", "a/x"]
  expect trail_of(["1 a/x a/y f1", "2 a/y a/x f2"], "a/x") == ["a/y", "a/x"]
  expect trail_of(["1 a/x a/x f1"], "a/x") == ["a/x"]
}

test "a trail leaves a circle by an assumed redirect, but doesn't go round one" {
  circle: List<Text> = ["1 http://b/ a/ f", "2 b/x b/ f", "3 b/ b/y f", "3 b/y b/ f"]
  expect trail_of(circle, "b/y") == ["a/", "b/", "b/", "b/y"]
  expect trail_of(["1 http://b/ b/ f", "2 b/x b/ f"], "b/x") == ["b/", "b/", "b/x"]
}

test "a trail takes a logged link to a spelling, if there was one by then" {
  lines: List<Text> = ["1 http://b/ a/ f", "2 b/x b/ f", "3 b/ c/ f", "4 b/y b/ f"]
  expect trail_of(lines, "b/x") == ["a/", "b/", "b/", "b/x"]
  expect trail_of(lines, "b/y") == ["c/", "b/", "b/y"]
}

// Each row is a time, a page and a referrer, from so few that they often clash.
test "a trail goes back as far as it can, and enters its family once, at its first moment" (
  rows: List<(u8, u8, u8)>,
) {
  names: List<Text> = ["a/", "a/x", "a/y", "a/cal/1", "a/cal/2", "a/cal/3", "-"]
  crawl =
    crawl_of(rows.map(row => "{row.0 % 3} {names[row.1 % 6]} {names[row.2 % 7]} f") + ["0 b/ - f"])
  for family in families_of(crawl) {
    trail = family.trail(crawl, Web.of(crawl).origins)
    fetched = trail.filter_map(step => step.fetch)
    entry = trail.last()?.fetch else panic("a trail ends in a fetch")
    expect fetched.filter(index => family.fetches.has(index)) == [entry]
    expect crawl.fetches[entry].at == crawl.fetches[family.fetches[0]].at

    first = crawl.fetches[fetched[0]]
    if trail[0].fetch is none {
      expect not crawl.fetches.any(it => it.page == trail[0].page and it.at <= first.at)
    } else if first.referrer is some(from) {
      expect crawl.fetches.any(it => it.page == from and it.at == first.at)  // It's in a circle.
    }
  }
}

const respelled_names: List<Text> = [
  "a/", "www.a/", "a/x", "http://a/x", "a:81/x", "a/y", "b/", "-",
]

test "however pages are spelled, a trail follows the routes' links back to an entrance or a circle" (
  seed: u32,
) {
  var dice = random.new(seed)
  for _ in 0..10 {
    crawl = crawl_of(List.filled_by(1 + dice.below(10), _ => {
      "{dice.below(3)} {respelled_names[dice.below(7)]} {respelled_names[dice.below(8)]} f"
    }))

    web = Web.of(crawl)
    for family in families_of(crawl) {
      trail = family.trail(crawl, web.origins)
      expect Set.of(trail.map(step => (step.page, step.fetch))).size == trail.size
      for at in 1..trail.size { expect web.links[trail[at - 1].page].has(trail[at].page) }

      // If a page before the start could be named, the start leads back to it.
      start = trail[0]
      onward = reach_from(web.links, [], [start.page])
      if web.origins[start.page] is :redirect(source) { expect onward[crawl.fetches[source].page] }
      if start.fetch is some(index) and crawl.fetches[index].referrer is some(from) {
        expect onward[from]
      } else {
        expect web.origins[start.page] != :link
      }
    }
  }
}

// A blog's 30 posts, and then 200 more that fail with this in their last two cells.
fn verdict_after_outage(fingerprint_and_status: Str) -> Verdict {
  lines = List.filled_by(230, n => {
    "{n},https://a/post/{n},,{if n < 30 { "post{n},200" } else { fingerprint_and_status }}\n"
  })

  reading = reader.read("time,url,referrer,fingerprint,status\n{lines.join("")}")
  families_of(Crawl(reading.entries))[0].verdict
}

test "an outage is no trap, however the log writes a status or a missing fingerprint" {
  cells = each("oops,503", "oops,503.0", "oops,503 Service Unavailable", ",", `\N,`, "NaN,", "NA,")
  expect verdict_after_outage(cells) == :failing
}

test "a finished blog that's fetched again under other escapes is no trap" {
  (first, second) = each(("café", "caf%c3%a9"), ("~ann", "%7Eann"))
  lines = List.filled_by(40, n => "{n} a/{first}/{n} - post{n}")
    + List.filled_by(40, n => "{100 + n} a/{second}/{n} - post{n}")
  expect families_of(crawl_of(lines)).map(it => "{it.verdict.name} {it.address_count}")
    == ["stale 40"]
}

test "a diary isn't lumped in with a calendar because their folders have escapes in their names" {
  (diary, calendar) = each(("日記", "暦"), ("my%20diary", "what%27s-on"))
  lines = List.filled_by(40, n => "{n} a/{diary}/{n} - post{n}")
    + List.filled_by(200, n => "{100 + n} a/{calendar}/{n} - empty")
  expect families_of(crawl_of(lines)).map(it => "{it.verdict.name} {it.fetches.size}")
    == ["fruitful 40", "trap 200"]
}
