// The exclusions that have been chosen, and the one that's being tried out.
import json { Json }
import storage
import ../chart/spotlight { Spotlight }
import ../rules/exclusion { Exclusion }
import ../rules/loss
import ../rules/pattern { Pattern }
import ./inspector
import ./log

data Choices { patterns: List<Text> = [] }
Choices is Json

fn Choices.set(edit self, text: Text, is_chosen: Bool) {
  if not is_chosen {
    @patterns.retain(other => other != text)
  } else if not @patterns.has(text) {
    @patterns.push(text)
  }
}

// The reader's own choices are saved, to try on next week's log. The sample has others.
live saved = storage.slot("exclusions", Choices {})
var for_sample = Choices {}
live choices = if log.file_name is none { @for_sample } else { @saved.value }

pub live chosen = @choices.patterns.filter_map(text => Pattern.read(text))

// The pattern under the open family starts as its shape. The other is in the list of exclusions.
pub var family_draft = ""
pub var own_draft = ""

pub fn set_family_draft(text: Str) { @family_draft = text }

pub fn set_own_draft(text: Str) { @own_draft = text }

pub live candidate = match inspector.tab {
  :families if inspector.family_number is not none => Pattern.read(@family_draft)
  :exclusions => Pattern.read(@own_draft)
  else => none
}

pub live others = @chosen.filter(pattern => pattern != @candidate)
pub live is_candidate_chosen = @others.size < @chosen.size
pub live preview = @candidate.map(pattern => loss.preview(log.report, outright(@others), Exclusion { pattern }))
pub live total = loss.total(log.report, outright(@chosen))

fn outright(patterns: [Pattern]) -> List<Exclusion> { patterns.map(pattern => Exclusion { pattern }) }

pub live spotlight = if @preview is some(it) {
  Spotlight.lost(it.fates)
} else if @chosen.is_empty() {
  Spotlight.everything
} else {
  Spotlight.kept(@total.fates)
}

pub fn add_candidate() {
  choose(@candidate?.text else return, true)
  if inspector.tab == :exclusions { @own_draft = "" }
}

pub fn remove(text: Text) { choose(text, false) }

fn choose(text: Text, is_chosen: Bool) {
  if log.file_name is none {
    @for_sample.set(text, is_chosen)
  } else {
    @saved.change(it => it.set(text, is_chosen))
  }
}

// One regular expression to a line, which is what most crawlers' filters take.
pub live as_regexes = @chosen.map(pattern => "{pattern.regex()}\n").join("")

pub fn download() {
  Files.download(Files.from_bytes("exclusions.txt", "text/plain", @as_regexes))
}
