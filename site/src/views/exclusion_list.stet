// The exclusions that have been chosen, what they do together, and a form to write another.
import icons { Icon }
import extra/code_view
import ../rules/trap_caps { Capping }
import ../state/downloads { Download }
import ../state/drafts
import ../state/exclusions
import ../state/log
import ./parts { Highlighted }
import ./preview { Figures, Preview }
import ./real_pages { RealPages }

pub view ExclusionList() {
  if not log.report.traps().is_empty() { <CapEveryTrap/> }
  if exclusions.chosen.list.is_empty() {
    <p class="lead">
      "Nothing is excluded yet. Pick a family and add it, or try a pattern of your own here."
    </p>
  } else {
    <Together/>
  }
  <section>
    <h3>"Try a pattern"</h3>
    <Preview draft={drafts.under_list} on.edit={drafts.set_under_list(value)}/>
  </section>
}

view CapEveryTrap() {
  var done: Capping? = none

  <div class="every-trap">
    <button class="small" on.click={@done = exclusions.cap_every_trap()}>"Cap every trap"</button>
    <small role="status">
      if @done is some(capping) {
        "Added {capping.added.size.with_commas()} and skipped {capping.skipped.with_commas()}."
        if capping.skipped > 0 {
          " A trap is skipped if it's already chosen, or its safe cap would save no fetch."
        }
      } else {
        "Adds each with its safe cap, so that no more real pages are lost."
      }
    </small>
  </div>
}

view Together() {
  <section class="together">
    <ul class="chosen" aria-label="Your exclusions" tabindex="-1">
      for at, exclusion in exclusions.chosen.list key at {
        pattern = exclusion.pattern
        <li>
          <Highlighted text={pattern.text()}/>
          <small>
            if exclusion.cap == 0 { "outright" } else { "cap {exclusion.cap}" }
          </small>
          <button
            class="ghost icon small"
            aria-label="Remove {pattern.text()}"
            on.click={exclusions.remove(pattern)}
          >
            <Icon name={icons.x}/>
          </button>
        </li>
      }
    </ul>
    <Figures loss={exclusions.total}/>
    <RealPages loss={exclusions.total}/>
    for download in downloads.offered { <OfferedFile download={download}/> }
  </section>
}

view OfferedFile(download: Download) {
  <code_view.Code text={download.text.trim()} title={download.kind.file_name} line_numbers={false}/>
  <small>
    if download.kind == :outright {
      "These regular expressions are the outright exclusions. "
      "Match them against whole addresses, as your log has them."
    } else {
      "On each site, have your crawler fetch only the first addresses it meets that match a line's "
      "regular expression, up to that line's cap, counting an address once whatever its scheme, "
      "port or “www.”."
    }
  </small>
  <button on.click={downloads.start(download)}>
    <Icon name={icons.download}/>
    if download.kind == :outright { "Download for your crawler" } else { "Download the caps" }
  </button>
}
