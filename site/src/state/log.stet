// The log that's open. The page starts with the sample.
import ../log/encoding
import ../log/reader
import ../log/reading { Reading, Skipped }
import ../rules/report { Report }
import ../sample/recorder
import ../sample/week
import ./crew
import ./inspector
import ./pointing
import ./viewport

// A log takes over ten times its size in memory, and a tab that runs out just crashes.
const most_megabytes = 150

// This is none while the sample is open.
pub var file_name: Text? = none
pub var report = Frozen.of(Report(week.entries()))
pub var skipped = List<Skipped>()

// A view that has this as its key starts over with each log.
pub var opened_count = 0

// Why the latest file couldn't be opened. The log that was open before it stays.
pub var problem: Text? = none

pub action open(file: File) {
  restart if running

  name = Files.name(file)
  @problem = none
  if Files.size(file) > most_megabytes * 1_000_000 {
    return refuse(name, "It's over {most_megabytes} MB, so split it into shorter stretches.")
  }

  bytes = await Files.read_bytes(file) else return refuse(name, "The browser couldn't read it.")
  if bytes.starts_with([0x1f, 0x8b]) { return refuse(name, "It's compressed, so unzip it first.") }

  reading = reader.read(encoding.decode(bytes)) catch refusal {
    return refuse(name, refusal.message())
  }

  show(name, reading)
}

pub fn open_sample() {
  open.stop()
  show(none, Reading { entries: week.entries() })
}

fn show(name: Text?, take reading: Reading) {
  viewport.reset()
  inspector.reset()
  pointing.reset()
  crew.pick(none)
  @opened_count += 1
  @file_name = name
  @problem = none
  @skipped = reading.skipped
  @report = Frozen.of(Report(reading.entries))
}

fn refuse(name: Str, reason: Str) { @problem = "{name} wasn't opened. {reason}" }

pub fn dismiss_problem() { @problem = none }

pub fn download_sample() {
  Files.download(Files.from_bytes("sample-week.csv", "text/csv", recorder.to_csv(week.entries())))
}
