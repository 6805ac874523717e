// Helpers that write logs for the tests. Their figures can all be worked out by hand.

// Each line is "seconds URL referrer fingerprint worker", where "-" is nothing. A URL with no
// scheme, such as "a/x", stands for "https://a/x". The worker may be left out.
pub fn csv_of(lines: [Text]) -> Text {
  var text = "time,url,referrer,fingerprint,worker\n"
  for line in lines {
    [seconds, page, from, fingerprint, ..] = line.words().list() else panic("four words or five")
    referrer = if from == "-" { "" } else { whole(from) }
    worker = line.words().list().get(4) else "w1"
    text.add("{seconds},{whole(page)},{referrer},{fingerprint},{worker}\n")
  }

  text
}

fn whole(url: Str) -> Text {
  if url.contains("://") { url } else { "https://{url}" }
}

// Pages that are numbered from 1 in a folder. `from` links to the first, and each links to the
// next. The first few have the fingerprints in `first`, and all the others have `rest`.
pub fn chain(
  folder: Str,
  count: Size,
  from: Str,
  start: Int = 0,
  seconds_apart: Int = 1,
  first: [Text] = [],
  rest: Str = "empty",
  worker: Str = "w1",
) -> List<Text> {
  List.filled_by(count, at => {
    referrer = if at == 0 { "{from}" } else { "{folder}/{at}" }
    fingerprint = first.get(at) else "{rest}"
    "{start + at * seconds_apart} {folder}/{at + 1} {referrer} {fingerprint} {worker}"
  })
}

// This many different fingerprints, such as "p0", "p1" and "p2".
pub fn fingerprints(prefix: Str, count: Size) -> List<Text> {
  List.filled_by(count, at => "{prefix}{at}")
}

pub const sample_calendar = `stjudes-choir.example/calendar/{n}/{n}/{n}`

pub const calendar = `choir/cal/{n}`

// It runs for ten hours from the start of 1970, on three sites.
// - Hour 0 finds the choir's home page and its news.
// - From hour 1, its calendar has 48 days, 10 minutes apart. They're all the same empty page.
// - Day 2 links to a concert and day 3 to a fair, but the news links to the fair as well.
// - In hour 4, the concert leads to a soloist's site, where three workers pile in.
// - Hour 9 finds a blog, which is a seed of its own, and one of its links is dead.
pub fn small_log() -> List<Text> {
  chain("choir/cal", 48, "choir/news", start: 3600, seconds_apart: 600) + [
    "0 choir/ - home",
    "60 choir/news choir/ news",
    "4500 choir/concert choir/cal/2 concert",
    "5100 choir/fair choir/cal/3 fair",
    "5160 choir/fair choir/news fair",
    "14500 solo/ choir/concert solo w1",
    "14500.4 solo/a solo/ a w2",
    "14501 solo/b solo/ b w3",
    "14503 solo/home solo/ solo w1",
    "35000 blog/ - blog",
    "36000 blog/dead blog/ -",
  ]
}

pub const small_headline = "59 fetches in 10 h found 9 new pages. 1 trap wasted 80% of the fetches."

// The only link to b is logged as "http://b.example/". The crawler followed that page's redirect
// without logging it, and gave "https://b.example/" as the referrer of what it found there.
pub const redirect_log: List<Text> = [
  "0 a.example/ - f1",
  "10 a.example/links a.example/ f2",
  "20 http://b.example/ a.example/links f3",
  "30 b.example/one b.example/ f4",
  "40 b.example/two b.example/one f5",
]

pub const short_calendar = `a.example/cal/{n}`

// Five days, of which the first has two spellings, the third no content and the fourth a gig.
pub const gig_log: List<Text> = [
  "0 a.example/ - f1",
  "10 a.example/cal/1 a.example/ empty",
  "20 a.example/cal/2 a.example/cal/1 empty",
  "30 http://www.a.example/cal/1 a.example/cal/2 empty",
  "40 a.example/cal/3 a.example/cal/2 -",
  "50 a.example/cal/4 a.example/cal/2 empty",
  "60 a.example/gig a.example/cal/4 f2",
  "70 a.example/cal/5 a.example/cal/4 empty",
  "80 a.example/cal/1 a.example/ empty",
]

// A seed, and 60 pages in a folder that it links to. All but the first few are copies of the seed.
pub fn folder_log(folder: Str, real_pages: Int) -> List<Text> {
  pages = List.filled_by(60, at => {
    fingerprint = if at < real_pages { "g{at}" } else { "f" }
    "{1_791_190_805 + 5 * at} a.example/{folder}/{at + 1} a.example/ {fingerprint}"
  })

  ["1791190800 a.example/ - f"] + pages
}

// Its days are a trap, and only the first four are real pages.
pub fn calendar_log() -> List<Text> { folder_log("cal", 4) }
