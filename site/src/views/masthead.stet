// The bar along the top, and what the page has to say about the file that was opened.
import icons { Icon }
import uploads
import ../state/log
import ../words
import ./help { Help }

const most_skipped_shown = 8

// A duration, or a date's digits run together, is read as a time before this.
const first_likely_year = 2000

pub fn open_first(files: [File]) {
  if files.first() is some(file) { log.open(file) }
}

pub view Masthead() {
  var shows_help = false

  <header class="masthead">
    <h1><Icon name={icons.footprints}/>"Where the Crawler Went"</h1>
    <p class="source" role="status">
      if log.open.running {
        "Reading the log…"
      } else {
        {log.file_name else "A made-up sample week"}
      }
    </p>
    <div class="row">
      if log.file_name is not none {
        <button class="ghost small" on.click={log.open_sample()}>"Show the sample"</button>
      }
      <button class="ghost small" on.click={@shows_help = true}>"How it works"</button>
      <uploads.FileButton class="primary small" multiple={false} on.files={open_first(value)}>
        <Icon name={icons.folder_open}/>"Open your log"
      </uploads.FileButton>
    </div>
    if @shows_help { <Help on.close={@shows_help = false}/> }
  </header>
}

pub view Notices() {
  live first_year = words.year(log.report.start())

  if log.problem is some(problem) {
    <div class="notice alert danger" role="alert">
      <span>{problem}</span>
      <button class="ghost small" on.click={log.dismiss_problem()}>"Dismiss"</button>
    </div>
  }
  if @first_year < first_likely_year {
    <p class="notice early" role="status">
      "This log's earliest fetch is in {@first_year}, so its times may have been misread. "
      "A number is read as Unix seconds or milliseconds."
    </p>
  }
  if not log.skipped.is_empty() {
    <details class="notice skipped">
      <summary>
        "{log.skipped.size.with_noun("line", "lines")} couldn't be read, and {if log.skipped.size == 1 { "is" } else { "are" }} left out"
      </summary>
      <ul>
        for it in log.skipped.first_items(most_skipped_shown) key it.line {
          <li>"Line {it.line} {it.flaw.message}."</li>
        }
        if log.skipped.size > most_skipped_shown {
          <li>"And {(log.skipped.size - most_skipped_shown).with_commas()} more."</li>
        }
      </ul>
    </details>
  }
}
