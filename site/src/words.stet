// How times and amounts are written. Every time is in UTC, as a log's are.
import time

pub const second = 1000
pub const minute = 60 * second
pub const hour = 60 * minute
pub const day = 24 * hour

const weekdays: List<Text> = ["Mon", "Tue", "Wed", "Thu", "Fri", "Sat", "Sun"]

// A chart's edge can lie a little outside the years that a Moment covers.
fn date_of(millis: Int) -> time.Date {
  time.date(Moment.from_ms(millis.clamp(time.min_millis, time.max_millis)))
}

// "Mon 5 Oct"
pub fn date(millis: Int) -> Text {
  found = date_of(millis)
  "{weekdays[found.weekday() - 1]} {found.day} {time.month_names[found.month - 1][..3]}"
}

pub fn year(millis: Int) -> Int { date_of(millis).year }

// "Mon 5 Oct 2026"
pub fn full_date(millis: Int) -> Text { "{date(millis)} {year(millis)}" }

// "09:30"
pub fn clock(millis: Int) -> Text {
  minutes = millis.floor_mod(day) / minute
  "{(minutes / 60).zero_pad(2)}:{(minutes % 60).zero_pad(2)}"
}

// "09:30:15"
pub fn exact_clock(millis: Int) -> Text {
  "{clock(millis)}:{(millis.floor_mod(minute) / second).zero_pad(2)}"
}

// "Mon 5 Oct 09:30"
pub fn moment(millis: Int) -> Text { "{date(millis)} {clock(millis)}" }

// "Mon 5 Oct 09:30 – 11:00", with the second date too if that's another day.
pub fn period(start: Int, end: Int) -> Text {
  is_one_day = start.floor_div(day) == end.floor_div(day)
  if start.floor_mod(minute) + end.floor_mod(minute) > 0 and end - start < 10 * minute {
    return "{date(start)} {exact_clock(start)} – {exact_clock(end)}"
  }

  "{moment(start)} – {if is_one_day { clock(end) } else { moment(end) }}"
}

// Short of days this rounds down, so that a gap just under a limit never reads as the limit itself.
pub fn length(millis: Int) -> Text {
  if millis < second { return "{millis} ms" }
  if millis < minute { return "{tenths(millis * 10 / second)} s" }
  if millis < hour { return "{millis / minute} min" }
  if millis < 2 * day {
    "{tenths(millis * 10 / hour)} h"
  } else {
    "{(millis + day / 2) / day} days"
  }
}

fn tenths(count: Int) -> Text {
  if count % 10 == 0 { "{count / 10}" } else { "{count / 10}.{count % 10}" }
}

// A share is only ever 0% or 100% if it's exactly that.
pub fn percent(part: Int, whole: Int) -> Text {
  if part == 0 { return "0%" }
  if part == whole { return "100%" }
  rounded = (part * 200 + whole) / (2 * whole)
  if rounded == 0 { "<1%" } else if rounded == 100 { ">99%" } else { "{rounded}%" }
}

pub fn fetches(count: Int) -> Text { count.with_noun("fetch", "fetches") }

pub fn new_pages(count: Int) -> Text { count.with_noun("new page", "new pages") }
