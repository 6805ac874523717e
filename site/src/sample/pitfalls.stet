// The corners of the sample week: four traps, and two things that only look like one.
import time
import ./recorder { Recorder, last_hour }

const adjectives = "autumn small blue early quiet lost winter second paper slow green odd late"

const nouns =
  "light river window letters garden evening harbor thread stones dawn bridge rain songs attic"

// There are 13 adjectives and 14 nouns, so each number up to 181 gets a different title.
pub fn title(number: Int) -> Text { "{nth_word(adjectives, number)}-{nth_word(nouns, number)}" }

fn nth_word(text: Str, number: Int) -> Text {
  words = text.words().list()
  words[number % words.size]
}

fn date_path(days_from_monday: Int) -> Text {
  date = time.Date.from_day_number(20_731 + days_from_monday)
  "{date.year}/{date.month.zero_pad(2)}/{date.day.zero_pad(2)}"
}

// Every day links to the next, for ever. The first year's concerts are real, and most are only
// linked from their days, as is the site of one soloist.
pub fn calendar(edit log: Recorder) {
  site = "stjudes-choir.example/"
  var from = "{site}news/"
  for day, hour in log.hours(7400, 6.5, last_hour, bend: 0.62) {
    page = "{site}calendar/{date_path(day)}"
    has_concert = day < 360 and day % 30 == 12
    log.fetch(hour, page, from, if has_concert { page } else { "nothing on today" })
    if has_concert { concert(edit log, hour + 0.01, day / 30, page) }
    from = page
  }
}

fn concert(edit log: Recorder, hour: F64, number: Int, day_page: Str) {
  page = "stjudes-choir.example/concerts/{title(number + 40)}"
  log.find(hour, page, day_page)
  if number < 4 { log.find(hour + 2.0, page, "stjudes-choir.example/news/") }
  if number != 9 { return }

  soloist = "ada-plays-cello.example/"
  log.find(hour + 0.1, soloist, page)
  for post, post_hour in log.hours(22, hour + 0.2, hour + 4.0) {
    log.find(post_hour, "{soloist}practice/{title(post)}", soloist)
  }
}

// A relative link that lacks its slash makes each page seem to have two folders inside it.
pub fn album(edit log: Recorder) {
  top = "oldtrams.example/photos/photos/"
  log.find(28.0, "oldtrams.example/photos/", "oldtrams.example/")
  log.fetch(28.2, top, "oldtrams.example/photos/", "oldtrams.example/photos/")
  var pages: List<Text> = [top]
  for number, hour in log.hours(4300, 29.0, last_hour, bend: 0.5) {
    from = copy pages[number / 2]
    page = "{from}{if number % 2 == 0 { "photos" } else { "large" }}/"
    log.fetch(hour, page, from, "oldtrams.example/photos/")
    pages.push(page)
  }
}

// Each visit gets a new session, so the same sixty topics have addresses without end.
pub fn forum(edit log: Recorder) {
  var from = "patchcables.example/forum/"
  log.find(26.5, from, "patchcables.example/")
  for number, hour in log.hours(3600, 27.0, last_hour, bend: 0.85) {
    topic = if number < 60 { number } else { log.dice.below(60) }
    session = log.dice.below(1 << 40).hex(10)
    page = "patchcables.example/forum/topic.php?t={topic + 1}&sid={session}"
    log.fetch(hour, page, from, "topic {topic}")
    from = page
  }
}

// Any two revisions of an article can be compared, and every comparison asks for a login.
pub fn wiki_history(edit log: Recorder) {
  for number, hour in log.hours(1900, 62.0, 131.0, bend: 0.8) {
    article = "lichenwiki.example/wiki/{title(number % 36)}"
    revision = number / 36
    from = if revision == 0 { article } else { "{article}?diff={revision}&oldid={revision - 1}" }
    log.fetch(hour, "{article}?diff={revision + 1}&oldid={revision}", from, "please log in")
  }
}

// This has a calendar's addresses, but someone really wrote on every one of those days.
pub fn diary(edit log: Recorder) {
  var from = "inkwell.example/"
  for day, hour in log.hours(430, 4.5, 52.0, bend: 1.2) {
    page = "inkwell.example/diary/{date_path(-day - 1)}"
    log.find(hour, page, from)
    from = page
  }
}

// A small server falls over, and now and then one worker retries a page with hardly a pause.
pub fn outage(edit log: Recorder, from: Str) {
  home = "solarpi.example/"
  log.find(45.0, home, from)
  for number, hour in log.hours(70, 45.2, 60.0) {
    page = "{home}readings/{number + 1}"
    if number < 14 {
      log.find(hour, page, home)
    } else {
      tries = if number % 14 == 0 { 12 } else { 1 }
      for attempt in 0..tries {
        log.fetch(hour + F64(attempt) * 0.25 / 3600.0, page, home, "", worker: 2)
      }
    }
  }
}
