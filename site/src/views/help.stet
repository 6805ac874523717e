import extra/code_view
import widgets/dialog
import ../state/log

const example = """
  time,url,referrer,fingerprint,worker
  2026-10-05T09:00:00Z,https://moss.example/,,9f2c,1
  2026-10-05T09:00:04Z,https://moss.example/now,https://moss.example/,07be,2
  """

pub view Help(on.close) {
  <dialog.Dialog class="help" aria-label="How it works" on.close={on.close()}>
    <h2 tabindex="-1" autofocus>"How it works"</h2>
    <h3>"Your log"</h3>
    <p>
      "Open or drop a file with one fetch to a line, as CSV, TSV or JSON Lines. It's read in your "
      "browser, and isn't sent anywhere. A byte that isn't UTF-8 is read as its escape, such as “%E9”, "
      "and the downloaded regular expressions only match it that way."
    </p>
    <code_view.Code text={example} title="crawl.csv" line_numbers={false}/>
    <p>
      "A time is ISO 8601, or Unix seconds or milliseconds. Any number is read that way, so a log that "
      "begins before the year 2000 gets a notice. Leave the referrer blank for a seed or a revisit, and "
      "the fingerprint blank if there was no content. "
      <code>"worker"</code>
      " and "
      <code>"status"</code>
      " are optional, but a log with no field for the referrer, or none for the fingerprint, is "
      "refused. If a line has a field under two names, such as "
      <code>"fingerprint"</code>
      " and "
      <code>"hash"</code>
      ", the usual one decides, even if it's null or blank."
    </p>
    <h3>"One worker at a time"</h3>
    <p>
      "If a log has two or more workers, pick one under “Worker”. The headline, the legend and the "
      "lanes then have only its fetches, and Bursts lists those that it took part in. Fetches with a "
      "blank worker count as one, “No name”. What's new, wasted or too soon is still judged across all "
      "workers. The curve, the dry hours, Families and Exclusions cover the whole log."
    </p>
    <h3>"What the words mean"</h3>
    <dl>
      <dt>"New page"</dt>
      <dd>"A fetch whose fingerprint hadn't been seen before, on any site."</dd>
      <dt>"No content"</dt>
      <dd>
        "A fetch with a blank fingerprint, or a status outside 200 to 299. A status with no number "
        "means no content if it contains “error”, “fail”, “refused”, “timeout”, “timedout” or "
        "“timed out”, in any case, and is otherwise ignored."
      </dd>
      <dt>"Trap"</dt>
      <dd>
        "A family is the addresses of one shape. Its fetches are cut into quarters, and it's a trap "
        "if each of the last two tried at least 10 new addresses, on at least a quarter of its "
        "fetches, and got no more than one new page for every ten of them. Addresses that differ only "
        "in their scheme, port or “www.” count as one."
      </dd>
      <dt>"Other families"</dt>
      <dd>
        "One with under 40 fetches is “Too few to tell”. Otherwise it's “No content” if most fetches in "
        "its last half had none. It's “Finding pages” if its last half and its last quarter each got "
        "more than one new page for every ten fetches, and “Little new” if not."
      </dd>
      <dt>"Seed"</dt>
      <dd>
        "A page whose first fetch has no referrer, and is the first of its address under any scheme, "
        "port or “www.”. A later fetch with no referrer makes no seed. So a true seed that was first "
        "reached by a link is taken for an ordinary page, and a preview may show more loss than there "
        "would be."
      </dd>
      <dt>"Route in"</dt>
      <dd>
        "A chain of logged links and assumed redirects from a seed, or from a referrer that's named "
        "before any fetch of its address. Pages that only name each other are entered by the first of "
        "them to be named. The log only has the links that the crawler followed, so a page may have "
        "other routes that it can't show."
      </dd>
      <dt>"Assumed redirect"</dt>
      <dd>
        "Once an address has been fetched, another spelling of it may turn up with no link to it, as a "
        "referrer or as a fetch with no referrer. The spelling that was fetched first is taken to have "
        "redirected to it. That serves as a link, and isn't a fetch."
      </dd>
      <dt>"In doubt"</dt>
      <dd>
        "A logged page that keeps a route, but no route from a seed. A redirect to another path, a "
        "skipped line, a worker's fast clock or a circle can leave it so, and the log can't settle "
        "those. It counts as kept, so the loss may be greater than a preview shows."
      </dd>
      <dt>"Cap"</dt>
      <dd>
        "A cap of N lets a pattern's first N addresses on each site through, with all of their "
        "fetches, and excludes the rest. They count in the order that the log first names them, as a "
        "fetch or as a referrer, whatever else is excluded. Addresses that differ only in their "
        "scheme, port or “www.” share a place. Blank or 0 excludes the pattern outright. Outright "
        "exclusions download as exclusions.txt, and caps as caps.tsv. A pattern is chosen once, however "
        "its escapes are spelled, so a new cap replaces the old."
      </dd>
      <dt>"Safe cap"</dt>
      <dd>
        "The smallest cap that loses no real page, on top of your other exclusions. It's only safe "
        "for this log, since another crawl may meet the addresses in another order. “Cap every trap” "
        "gives each trap its safe cap, from the one with the most fetches down. It skips one that's "
        "already chosen, or whose safe cap would save no fetch."
      </dd>
      <dt>"Burst"</dt>
      <dd>
        "Fetches of one site that came closer than your polite gap, whichever workers made them."
      </dd>
      <dt>"Dry hour"</dt>
      <dd>"An hour of the clock that had fetches, and no new page."</dd>
    </dl>
    <footer class="row">
      <button on.click={log.download_sample()}>"Download the sample log"</button>
      <button class="primary end" on.click={on.close()}>"Close"</button>
    </footer>
  </dialog.Dialog>
}
