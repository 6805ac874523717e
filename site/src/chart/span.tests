const monday = 1_791_158_400_000
const week = Span.around(monday, monday + 7 * day, 0.0)

test "a week has a column for each hour, and a tick for each day" {
  expect week.column_length() == hour
  expect week.ticks().map(tick => tick.label)[..2] == ["Mon 5 Oct", "Tue 6 Oct"]
  expect week.ticks().size == 8 and week.x_of(monday + 84 * hour) == 500.0
}

test "zooming keeps the time under the pointer in its place" {
  closer = week.moved(0.25, 0.25, 7.0, week)
  expect closer.time_at(0.25) == monday + 42 * hour
  expect (closer.first(), closer.last()) == (monday + 36 * hour, monday + 60 * hour)
  expect closer.ticks().map(tick => tick.label)[3..6] == ["21:00", "Wed 7 Oct", "03:00"]
}

test "a log of one instant still has a span" {
  instant = Span.around(monday, monday, 0.01)
  expect instant.x_of(monday) == 500.0 and not instant.can_zoom_in()
}

test "no gestures can lose the log" (gestures: List<(i8, i8, u8)>) {
  var span = copy week
  for (from, to, scale) in gestures {
    span = span.moved(F64(from) / 50.0, F64(to) / 50.0, F64(scale) / 8.0, week)
    expect week.first() <= span.first() and span.last() <= week.last()
    expect span.length >= shortest and 1 <= span.ticks().size <= 9
  }
}

test "a glide begins and ends in the right places" {
  target = Span.around(monday + day, monday + day + minute, 0.0)
  expect week.toward(target, 0.0) == week
  expect week.toward(target, 1.0).first() == monday + day
  expect week.toward(target, 0.5).length < week.length / 10.0
}
