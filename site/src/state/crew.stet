// The log's workers, and the one that's being looked at.
import ../rules/report { Outcome }
import ../rules/workers
import ./log

// This is none for all workers.
pub var picked: Size? = none

pub live offered = workers.in_order(log.report.crawl)

// How many of the shown fetches had each outcome, in the order of `Outcome.all`.
pub live counts =
  Outcome.all.map(outcome => workers.count(log.report.crawl, @picked, log.report.outcomes, outcome))

pub fn pick(worker: Size?) { @picked = worker }
