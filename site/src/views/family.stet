// One family: the evidence for its verdict, and the way that the crawler got into it.
import icons { Icon }
import ../rules/families { Family, Step }
import ../rules/verdict { Quarter, Verdict }
import ../state/drafts
import ../state/inspector
import ../state/log
import ../words { minute }
import ./parts { Highlighted, VerdictBadge }
import ./preview { Preview }

table explain(verdict: Verdict) -> Str {
  :trap     => "Its addresses kept multiplying while new content dried up."
  :fruitful => "It's no trap, since it went on bringing new pages."
  :stale    => "It brings little that's new, but it didn't keep both multiplying and dry, so it isn't called a trap."
  :failing  => "Most of its later fetches brought no content. That may be an outage, so it isn't called a trap."
  :small    => "It has too few fetches to judge."
}

pub view FamilyPanel(family: Family) {
  <article class="family">
    <header>
      <button class="link back" on.click={inspector.close_family()}>
        <Icon name={icons.arrow_left}/>"All families"
      </button>
      <h2 id="family-title" tabindex="-1">
        <small>{family.shape.site}</small><Highlighted text={family.shape.path}/>
      </h2>
      <p>
        <VerdictBadge verdict={family.verdict}/>
        " "
        <span class="finding">
          "{words.fetches(family.fetches.size)} of {family.address_count.with_noun("address", "addresses")} "
          "found {words.new_pages(family.new_pages)}. {explain(family.verdict)}"
        </span>
      </p>
    </header>
    if family.verdict != :small {
      <Quarters quarters={family.quarters} is_trap={family.verdict == :trap}/>
    }
    <Trail steps={family.trail(log.report.crawl, log.report.web.origins)}/>
    <section>
      <h3>"If you excluded it"</h3>
      <Preview draft={drafts.under_family} on.edit={drafts.set_under_family(value)}/>
    </section>
  </article>
}

const quarter_names: List<Text> = ["1st quarter", "2nd", "3rd", "Last"]

view Quarters(quarters: List<Quarter>, is_trap: Bool) {
  live most = quarters.map(it => max(it.new_addresses, it.new_pages)).max() else 0

  <figure class="quarters">
    for number, quarter in quarters key number {
      <div class="pair">
        <Bar
          count={quarter.new_addresses}
          most={@most}
          class={if is_trap { "trapped" } else { "repeated" }}
          title="New addresses"
        />
        <Bar count={quarter.new_pages} most={@most} class="found" title="New pages"/>
        <small>{quarter_names[number]}</small>
      </div>
    }
    <figcaption>
      <span class="swatch paint" class.trapped={is_trap} class.repeated={not is_trap}></span>
      "New addresses and "
      <span class="swatch paint found"></span>
      "new pages, in each quarter of its fetches"
    </figcaption>
  </figure>
}

view Bar(count: Size, most: Size, ...div) {
  <div ...>
    <b>{count.with_commas()}</b>
    <span class="paint" style.height="{(count * 40).ceil_div(max(most, 1))}px"></span>
  </div>
}

// A long trail shows this many steps from each end, until it's unfolded.
const steps_at_each_end = 3

view Trail(steps: List<Step>) {
  var is_unfolded = false
  live folded = if @is_unfolded { 0 } else { max(steps.size - 2 * steps_at_each_end, 0) }

  <section>
    <h3>"How the crawler got in"</h3>
    <ol class="trail">
      for at, step in steps
          if not steps_at_each_end < at < steps_at_each_end + @folded
          key at row_height 40 {
        if at != steps_at_each_end or @folded == 0 {
          <TrailStep
            step={step}
            is_start={at == 0}
            is_end={at == steps.size - 1}
            is_redirected={at > 0 and steps[at - 1].redirects}
          />
        } else {
          <li>
            <button class="link" on.click={@is_unfolded = true}>
              {@folded.with_noun("more link", "more links")}
            </button>
          </li>
        }
      }
    </ol>
  </section>
}

view TrailStep(step: Step, is_start: Bool, is_end: Bool, is_redirected: Bool) {
  live page = log.report.crawl.pages[step.page]
  live origin = log.report.web.origins[step.page]

  // The two ends of a redirect only differ in what an address leaves out.
  live name = if step.redirects or is_redirected { @page.url } else { @page.address().text() }

  <li class.end-of-trail={is_end}>
    <span class="address">{@name}</span>
    if step.fetch is some(index) {
      fetch = log.report.crawl.fetches[index]
      <small>
        <button
          class="link"
          title="Show it in the chart"
          on.click={inspector.visit(fetch.site, fetch.at - 2 * minute, fetch.at + 2 * minute)}
        >
          {words.moment(fetch.at)}
        </button>
        if is_redirected {
          " · by an assumed redirect"
        } else if @origin == :seed {
          " · a seed"
        } else if fetch.referrer is none and @origin == :known_beforehand {
          " · a revisit with no referrer"
        } else if is_start {
          " · the log goes round in a circle here"
        } else if is_end {
          " · the first link into the family"
        }
      </small>
    } else if is_redirected {
      <small>"By an assumed redirect"</small>
    } else {
      <small>"No earlier fetch in this log"</small>
    }
  </li>
}
