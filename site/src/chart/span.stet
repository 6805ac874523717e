// The stretch of time that the chart shows, and how it's cut into columns and marked.
import ../words { day, hour, minute, second }

// Every drawing is this wide in its own units, and is stretched to fit.
pub const width = 1000.0

const shortest = 10_000.0
const most_columns = 190

// At this length or less, each fetch is drawn by itself.
const longest_close_up = 600_000.0

const steps: List<Int> = [
  second, 2 * second, 5 * second, 10 * second, 30 * second,
  minute, 2 * minute, 5 * minute, 10 * minute, 30 * minute,
  hour, 2 * hour, 3 * hour, 6 * hour, 12 * hour, day,
]

// Both are in milliseconds.
pub data Span { start: F64, length: F64 }

// The span from `start` to `end`, with this share of its length to spare on each side.
pub fn Span.around(start: Int, end: Int, margin: F64) -> Span {
  length = max(F64(end - start) * (1.0 + 2.0 * margin), shortest)
  Span { start: F64(start + end) / 2.0 - length / 2.0, length }
}

pub fn Span.first(self) -> Int { whole_millis(@start) }

pub fn Span.last(self) -> Int { whole_millis(@start + @length) }

pub fn Span.x_of(self, at: Int) -> F64 { (F64(at) - @start) / @length * width }

// `across` runs from 0 at the left edge to 1 at the right.
pub fn Span.time_at(self, across: F64) -> Int { whole_millis(@start + across * @length) }

fn whole_millis(millis: F64) -> Int { millis.round().to_int() else panic("a time is finite") }

pub fn Span.is_close_up(self) -> Bool { @length <= longest_close_up }

pub fn Span.can_zoom_in(self) -> Bool { @length > shortest }

// The nearest span to this one that lies inside `whole`.
pub fn Span.within(self, whole: Span) -> Span {
  if @length >= whole.length { return whole }
  latest = whole.start + (whole.length - @length)
  Span { start: max(min(@start, latest), whole.start), length: @length }
}

// Moves the time that was at `from` across to `to`, and magnifies about it by `scale`.
pub fn Span.moved(self, from: F64, to: F64, scale: F64, whole: Span) -> Span {
  if scale <= 0.0 { return whole }
  length = max(@length / scale, shortest)
  Span { start: @start + from * @length - to * length, length }.within(whole)
}

// The span part of the way to `target`. It zooms at an even pace, about the time that stays put.
pub fn Span.toward(self, target: Span, progress: F64) -> Span {
  length = @length * (target.length / @length).pow(progress)
  change = target.length - @length
  share = if change.abs() < 1.0 { progress } else { (length - @length) / change }
  Span { start: @start + (target.start - @start) * share, length }
}

// Columns begin at round times, so that they don't shimmer as the chart is dragged.
pub fn Span.column_length(self) -> Int { @step_for(most_columns) }

// The shortest round length that cuts the span into no more than `count` parts.
fn Span.step_for(self, count: Int) -> Int {
  least = whole_millis(@length / F64(count))
  steps.first_where(step => step >= least) else least.ceil_div(day) * day
}

pub data Tick { key at: Int, x: F64, label: Text, is_midnight: Bool }

pub fn Span.ticks(self) -> List<Tick> {
  step = @step_for(8)
  var ticks = List<Tick>()
  for number in @first().ceil_div(step)..=@last().floor_div(step) {
    at = number * step
    is_midnight = at % day == 0
    label = if step > 30 * day {
      words.full_date(at)
    } else if is_midnight {
      words.date(at)
    } else if step < minute {
      words.exact_clock(at)
    } else {
      words.clock(at)
    }

    ticks.push(Tick { at, x: @x_of(at), label, is_midnight })
  }

  ticks
}
