// A pattern and a cap to edit, and what excluding it would save and cost.
import ../rules/loss { Loss }
import ../rules/safe_cap { SafeCap }
import ../state/drafts { Draft }
import ../state/exclusions
import ../state/log
import ../state/trial
import ../words
import ./real_pages { RealPages }

pub view Preview(draft: Draft, on.edit: Draft) {
  <form class="preview" on.submit={trial.add()}>
    <label>
      <input
        value={draft.pattern}
        on.input={on.edit(Draft { ..draft, pattern: value })}
        placeholder="example.org/calendar/**"
        aria-label="Pattern to exclude"
        spellcheck="false"
        autocapitalize="off"
        autocomplete="off"
      />
      <small>
        <code>{`{n}`}</code>
        " is a number, "
        <code>"*"</code>
        " one name or value, and "
        <code>"**"</code>
        " anything."
      </small>
    </label>
    <label class="cap">
      "Cap"
      <input
        value={draft.cap}
        on.input={on.edit(Draft { ..draft, cap: value })}
        inputmode="numeric"
        aria-label="Cap"
        autocomplete="off"
      />
      <small>"Addresses to let through on each site. Blank or 0 excludes them all."</small>
    </label>
    if trial.preview is some(preview) {
      <Figures loss={preview.loss}/>
      <Advice
        safe={preview.safe}
        on.accept={on.edit(Draft { ..draft, cap: "{preview.safe.cap}" })}
      />
      <Decision/>
      <RealPages loss={preview.loss}/>
    }
    if trial.pattern is none and not draft.pattern.is_blank() {
      <p class="mistake" role="status">
        "Begin with a site's name, or with * for every site, and leave out spaces and any #."
      </p>
    }
    if trial.cap is none {
      <p class="mistake" role="status">
        "A cap is a whole number of up to nine digits, with no sign or commas."
      </p>
    }
  </form>
}

view Advice(safe: SafeCap, on.accept) {
  <div class="safe-cap">
    <p>
      <b>"The safe cap is {safe.cap},"</b>
      if safe.fetches == 0 {
        " and would save no fetch."
      } else if safe.cap == 0 {
        " so you can exclude this pattern outright. That saves {words.fetches(safe.fetches)}."
      } else {
        " and saves {words.fetches(safe.fetches)}."
      }
    </p>
    if safe.fetches > 0 {
      <button type="button" class="small" on.click={on.accept()}>"Use the safe cap"</button>
    }
  </div>
}

view Decision() {
  <div class="decision">
    if trial.chosen_cap == trial.cap {
      <p role="status">"It's among your exclusions."</p>
      <button type="button" class="link" on.click={exclusions.remove(trial.pattern else return)}>
        "Take it out"
      </button>
    } else {
      <button class="primary small">"Add this exclusion"</button>
      if trial.chosen_cap is some(cap) {
        <small>
          if cap == 0 {
            "This replaces its outright exclusion."
          } else {
            "This replaces its cap of {cap}."
          }
        </small>
      }
    }
    if not trial.others.is_empty() {
      <small>
        "The figures are on top of {trial.others.size.with_noun("other exclusion", "other exclusions")}."
      </small>
    }
  </div>
}

pub view Figures(loss: Loss) {
  <dl class="figures">
    <div>
      <dt>"Fetches saved"</dt>
      <dd>{loss.fetches.with_commas()}</dd>
      <dd>
        <small>"{words.percent(loss.fetches, log.report.crawl.fetches.size)} of the log"</small>
      </dd>
    </div>
    <div>
      <dt>"Pages losing their route"</dt>
      <dd>{(loss.excluded + loss.stranded).with_commas()}</dd>
      <dd>
        <small>
          "{loss.excluded.with_commas()} matched, {loss.stranded.with_commas()} stranded"
        </small>
      </dd>
    </div>
    <div class.hasty={not loss.real_pages.is_empty()} class.found={loss.real_pages.is_empty()}>
      <dt>"Real pages lost"</dt>
      <dd>{loss.real_pages.size.with_commas()}</dd>
      <dd><small>"with no copy left"</small></dd>
    </div>
  </dl>
  if loss.in_doubt > 0 {
    <p class="doubt">
      <b>"{loss.in_doubt.with_noun("page is", "pages are")} in doubt,"</b>
      " with a route in but none from a seed, so the loss may be greater."
    </p>
  }
}
