// A made-up week of crawling, for the page to open with. The crawler goes round a webring, and does
// well until four of its members swallow it.
import ../log/entry { Entry }
import ./pitfalls
import ./recorder { Recorder, last_hour, worker_count }

const ring = "ringroad.example/"

// `hour` is when the crawler gets there, and `hours` is how long it takes over the posts.
table Member | site: Str       | folder: Str | posts: Size | hour: F64 | hours: F64 {
  moss       | "mossgarden"    | "notes"     | 140         | 0.4       | 9.0
  radio      | "crystalradio"  | "builds"    | 64          | 1.5       | 6.0
  choir      | "stjudes-choir" | "news"      | 18          | 3.0       | 3.0
  soup       | "soupclub"      | "recipes"   | 170         | 4.0       | 14.0
  tides      | "tidepools"     | "finds"     | 85          | 8.0       | 9.0
  trams      | "oldtrams"      | "lines"     | 30          | 11.0      | 4.0
  diary      | "inkwell"       | "essays"    | 12          | 2.0       | 2.0
  pixels     | "pixelquilts"   | "patterns"  | 96          | 15.0      | 0.0
  bees       | "rooftopbees"   | "hives"     | 58          | 19.0      | 8.0
  synths     | "patchcables"   | "blog"      | 24          | 23.0      | 3.0
  fonts      | "letterpress"   | "type"      | 72          | 27.0      | 10.0
  lichen     | "lichenwiki"    | "wiki"      | 36          | 33.0      | 6.0
  maps       | "handdrawnmaps" | "maps"      | 44          | 41.0      | 0.0
  knots      | "knotaday"      | "knots"     | 38          | 55.0      | 7.0
  owls       | "owlcam"        | "log"       | 21          | 83.0      | 3.0
  zines      | "zinelibrary"   | "shelf"     | 26          | 108.0     | 0.0
  kites      | "boxkites"      | "plans"     | 11          | 139.0     | 1.5
}

pub fn entries() -> List<Entry> {
  var log = Recorder()
  log.find(0.1, ring, "")
  log.find(0.2, "{ring}members", ring)
  for member in Member.all { visit(edit log, member) }

  pitfalls.calendar(edit log)
  pitfalls.album(edit log)
  pitfalls.forum(edit log)
  pitfalls.wiki_history(edit log)
  pitfalls.diary(edit log)
  pitfalls.outage(edit log, "{ring}members")
  log.entries
}

fn visit(edit log: Recorder, member: Member) {
  home = "{member.site}.example/"
  index = "{home}{member.folder}/"
  log.find(member.hour, home, "{ring}members")
  log.find(member.hour + 0.05, "{home}about", home)
  log.find(member.hour + 0.1, index, home)

  // At some sites all the workers pile in at once, though each waits over two seconds by itself.
  start = member.hour + 0.15
  if member.hours == 0.0 {
    for number in 0..member.posts {
      seconds = F64(number) * 0.6 + log.dice.float() * 0.3
      page = "{index}{pitfalls.title(number)}"
      log.find(start + seconds / 3600.0, page, index, worker: number % worker_count)
    }
  } else {
    for number, hour in log.hours(member.posts, start, start + member.hours) {
      log.find(hour, "{index}{pitfalls.title(number)}", index)
    }
  }

  // The crawler keeps looking at each feed, which never changes.
  for hour in log.hours(45, start + member.hours + 0.2, last_hour) {
    log.fetch(hour, "{home}feed.xml", home, "{home} feed")
  }
}
