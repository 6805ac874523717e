// The exclusions that have been chosen, and the one that's being tried out.
import storage
import ../chart/spotlight { Spotlight }
import ../rules/loss
import ../rules/pattern { Pattern }
import ./inspector
import ./log

// The reader's own list is saved, to try on next week's log. Playing with the sample leaves it
// alone.
live saved = storage.slot("exclusions", List<Text>())
var for_sample = List<Text>()

pub live chosen = (if log.file_name is none { @for_sample } else { @saved.value }).filter_map(
  text => Pattern.read(text)
)

// The pattern under the open family starts as its shape. The other is in the list of exclusions.
pub var family_draft = ""
pub var own_draft = ""

pub fn set_family_draft(text: Str) { @family_draft = text }

pub fn set_own_draft(text: Str) { @own_draft = text }

pub live candidate = match inspector.tab {
  :families if inspector.family_number is not none => Pattern.read(@family_draft)
  :exclusions => Pattern.read(@own_draft)
  else => none
}

pub live others = @chosen.filter(pattern => pattern != @candidate)
pub live is_candidate_chosen = @others.size < @chosen.size
pub live preview = @candidate.map(it => loss.preview(log.report.crawl, log.report.web, @others, it))
pub live total = loss.total(log.report.crawl, log.report.web, @chosen)

pub live spotlight = if @preview is some(it) {
  Spotlight.lost(it.fates)
} else if @chosen.is_empty() {
  Spotlight.everything
} else {
  Spotlight.kept(@total.fates)
}

pub fn add_candidate() {
  text = @candidate?.text else return
  if log.file_name is none {
    add_once(edit @for_sample, text)
  } else {
    @saved.change(texts => add_once(edit texts, text))
  }

  if inspector.tab == :exclusions { @own_draft = "" }
}

fn add_once(edit texts: List<Text>, text: Str) {
  if not texts.has("{text}") { texts.push(text) }
}

pub fn remove(text: Text) {
  if log.file_name is none {
    @for_sample.retain(other => other != text)
  } else {
    @saved.change(texts => texts.retain(other => other != text))
  }
}

// One regular expression to a line, which is what most crawlers' filters take.
pub live as_regexes = @chosen.map(pattern => "{pattern.regex()}\n").join("")

pub fn download() {
  Files.download(Files.from_bytes("exclusions.txt", "text/plain", @as_regexes))
}
