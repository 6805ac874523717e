// The log that's open. The page starts with the sample.
import ../rules/report { Report }
import ../sample/week

// This is none while the sample is open.
pub var file_name: Text? = none
pub var report = Frozen.of(Report(week.entries()))
