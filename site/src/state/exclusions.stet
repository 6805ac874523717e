// The exclusion that's being tried out.
import ../chart/spotlight { Spotlight }
import ../rules/loss
import ../rules/pattern { Pattern }
import ./inspector
import ./log

// The pattern under the open family. It starts as the family's shape.
pub var family_draft = ""

pub fn set_family_draft(text: Str) { @family_draft = text }

pub live candidate = if inspector.family is none { none } else { Pattern.read(@family_draft) }

pub live preview =
  @candidate.map(pattern => loss.preview(log.report.crawl, log.report.web, [], pattern))

pub live spotlight = if @preview is some(it) {
  Spotlight.lost(it.fates)
} else {
  Spotlight.everything
}
