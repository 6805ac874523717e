// Which part of the log the chart shows.
import ../chart/span { Span }
import ./log

pub live whole = Span.around(log.report.start(), log.report.end(), 0.004)
pub live shown = @whole
