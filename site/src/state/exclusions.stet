// The exclusions that have been chosen, and the one that's being tried out.
import json { Json }
import storage
import ../chart/spotlight { Spotlight }
import ../rules/exclusion { Cap, Exclusion, has_each_pattern_once, once_each, read_cap }
import ../rules/loss
import ../rules/pattern { Pattern }
import ../rules/trap_caps { Capping }
import ./inspector
import ./log

// A pattern that isn't in `caps` is excluded outright.
data Choices { patterns: List<Text> = [], caps: Map<Text, Cap> = Map() }
Choices is Json

fn Choices.of(exclusions: [Exclusion]) -> Choices {
  Choices {
    patterns: exclusions.map(it => it.pattern.text()),
    caps: Map.of(exclusions.filter(it => it.cap > 0), it => (it.pattern.text(), it.cap)),
  }
}

// A saved list may have a pattern in several spellings.
fn Choices.exclusions(self) -> List<Exclusion> {
  claim has_each_pattern_once(result)

  once_each(@patterns.filter_map(text => Exclusion {
    pattern: try Pattern.read(text),
    cap: @caps.get(text) else 0,
  }))
}

fn Choices.add(edit self, added: [Exclusion]) {
  self = Choices.of(once_each(@exclusions() + added))
}

fn Choices.remove(edit self, removed: Pattern) {
  self = Choices.of(@exclusions().filter(it => it.pattern != removed))
}

// The reader's own choices are saved, to try on next week's log. The sample has others.
live saved = storage.slot("exclusions", Choices {})
var for_sample = Choices {}
live choices = if log.file_name is none { @for_sample } else { @saved.value }

pub live chosen = @choices.exclusions()

// An exclusion as it's been typed.
pub data Draft { pattern: Text = "", cap: Text = "" }

// The draft under the open family starts as its shape. The other is in the list of exclusions.
pub var family_draft = Draft {}
pub var own_draft = Draft {}

pub fn set_family_draft(draft: Draft) { @family_draft = draft }

pub fn set_own_draft(draft: Draft) { @own_draft = draft }

// Fills in a family's pattern, with the cap that it's been given, if any.
pub fn start_family_draft(text: Str) {
  given = cap_among(@chosen, Pattern.read(text)) else 0
  @family_draft = Draft { pattern: text, cap: if given == 0 { "" } else { "{given}" } }
}

// Returns none if the pattern isn't among them.
fn cap_among(exclusions: [Exclusion], wanted: Pattern?) -> Cap? {
  exclusions.first_where(it => it.pattern == wanted)?.cap
}

live shown_draft = match inspector.tab {
  :families if inspector.family_number is not none => @family_draft
  :exclusions => @own_draft
  else => Draft {}
}

pub live pattern = Pattern.read(@shown_draft.pattern)
pub live cap = read_cap(@shown_draft.cap)

live candidate: Exclusion? = match (@pattern, @cap) {
  (some(pattern), some(cap)) => Exclusion { pattern, cap }
  else => none
}

pub live chosen_cap = cap_among(@chosen, @pattern)
pub live others = @chosen.filter(it => it.pattern != @pattern)
pub live preview = @candidate.map(it => loss.preview(log.report, @others, it))
pub live total = loss.total(log.report, @chosen)

pub live spotlight = if @preview is some(it) {
  Spotlight.lost(it.loss.fates)
} else if @chosen.is_empty() {
  Spotlight.everything
} else {
  Spotlight.kept(@total.fates)
}

pub fn add_candidate() {
  added = @candidate else return
  change(it => it.add([added]))
  if inspector.tab == :exclusions { @own_draft = Draft {} }
}

pub fn remove(removed: Pattern) { change(it => it.remove(removed)) }

// This works from the newest choices, which another tab may have just changed.
pub fn cap_every_trap() -> Capping {
  report = copy log.report
  change(it => {
    capping = trap_caps.cap_every_trap(report, it.exclusions())
    it.add(capping.added)
    capping
  })
}

fn change<R: Owned>(make_change: pure fn(edit Choices) -> R) -> R {
  if log.file_name is none { make_change(edit @for_sample) } else { @saved.change(make_change) }
}

// One regular expression to a line, which is what most crawlers' filters take. A capped pattern is
// left out, since a filter would block all of it.
pub live as_regexes = @chosen.filter(it => it.cap == 0).map(it => "{it.pattern.regex()}\n").join("")

pub live as_caps =
  @chosen.filter(it => it.cap > 0).map(it => "{it.cap}\t{it.pattern.regex()}\n").join("")

pub fn download() {
  Files.download(Files.from_bytes("exclusions.txt", "text/plain", @as_regexes))
}

pub fn download_caps() {
  Files.download(Files.from_bytes("caps.tsv", "text/tab-separated-values", @as_caps))
}
