// The gap that counts as polite, and the fetches that broke it.
import ../rules/politeness
import ./log

// Gaps are in milliseconds.
pub const gap_choices: List<Int> = [250, 500, 1000, 2000, 5000, 10_000, 30_000, 60_000]

pub var least_gap = 1000

pub fn set_least_gap(millis: Int) { @least_gap = millis }

pub live is_hasty = politeness.hasty_fetches(log.report.crawl, @least_gap)
pub live hasty_count = @is_hasty.count(it => it)
pub live bursts = politeness.bursts_of(log.report.crawl, @least_gap)
