// The exclusions that have been chosen, and the one that's being tried out.
import ../chart/spotlight { Spotlight }
import ../rules/chosen { Chosen }
import ../rules/exclusion { Exclusion, read_cap }
import ../rules/loss
import ../rules/pattern { Pattern }
import ../rules/trap_caps { Capping }
import ./inspector
import ./log
import ./saved

// The sample has exclusions of its own, which aren't saved.
var for_sample = Chosen()

pub live chosen = if log.file_name is none { @for_sample } else { saved.exclusions }

// An exclusion as it's been typed.
pub data Draft { pattern: Text = "", cap: Text = "" }

// The draft under the open family starts as its shape. The other is in the list of exclusions.
pub var family_draft = Draft {}
pub var own_draft = Draft {}

pub fn set_family_draft(draft: Draft) { @family_draft = draft }

pub fn set_own_draft(draft: Draft) { @own_draft = draft }

// Fills in a family's pattern, with the cap that it's been given, if any.
pub fn start_family_draft(text: Str) {
  given = @chosen.cap_of(Pattern.read(text)) else 0
  @family_draft = Draft { pattern: text, cap: if given == 0 { "" } else { "{given}" } }
}

live shown_draft = match inspector.tab {
  :families if inspector.family_number is not none => @family_draft
  :exclusions => @own_draft
  else => Draft {}
}

pub live pattern = Pattern.read(@shown_draft.pattern)
pub live cap = read_cap(@shown_draft.cap)

live candidate: Exclusion? = match (@pattern, @cap) {
  (some(pattern), some(cap)) => Exclusion { pattern, cap }
  else => none
}

pub live chosen_cap = @chosen.cap_of(@pattern)
pub live others = @chosen.list.filter(it => it.pattern != @pattern)
pub live preview = @candidate.map(it => loss.preview(log.report, @others, it))
pub live total = loss.total(log.report, @chosen.list)

pub live spotlight = if @preview is some(it) {
  Spotlight.lost(it.loss.fates)
} else if @chosen.list.is_empty() {
  Spotlight.everything
} else {
  Spotlight.kept(@total.fates)
}

pub fn add_candidate() {
  added = @candidate else return
  change(it => it.add(added))
  if inspector.tab == :exclusions { @own_draft = Draft {} }
}

pub fn remove(removed: Pattern) { change(it => it.remove(removed)) }

pub fn cap_every_trap() -> Capping {
  report = copy log.report
  change(it => {
    capping = trap_caps.cap_every_trap(report, it.list)
    for exclusion in capping.added { it.add(exclusion) }
    capping
  })
}

fn change<R: Owned>(make_change: pure fn(edit Chosen) -> R) -> R {
  if log.file_name is none { make_change(edit @for_sample) } else { saved.change(make_change) }
}

// One regular expression to a line, which is what most crawlers' filters take. A capped pattern is
// left out, since a filter would block all of it.
pub live as_regexes =
  @chosen.list.filter(it => it.cap == 0).map(it => "{it.pattern.regex()}\n").join("")

pub live as_caps =
  @chosen.list.filter(it => it.cap > 0).map(it => "{it.cap}\t{it.pattern.regex()}\n").join("")

pub fn download() {
  Files.download(Files.from_bytes("exclusions.txt", "text/plain", @as_regexes))
}

pub fn download_caps() {
  Files.download(Files.from_bytes("caps.tsv", "text/tab-separated-values", @as_caps))
}
