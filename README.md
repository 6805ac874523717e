# Where the Crawler Went

Your crawler ran all week and added very little. This page shows why. It draws the log as a lane for
each site, under a curve of new pages found, and picks out the link traps, the impolite bursts and
the hours that found nothing new. It has no server, and a log never leaves the browser.

It's written in Stet, whose pages are experimental. It has only been tried in Chromium.

    stet run --watch    # serves it at http://127.0.0.1:8080, with Node 22.15 or later
    stet test           # the page tests need Chromium, and --scripts also runs those in test/
    stet prove
    stet release        # writes the site to site/dist

## Using it

It opens on a made-up week. Open or drop your own log, with one fetch to a line, as CSV, TSV or JSON
Lines:

    time,url,referrer,fingerprint,worker
    2026-10-05T09:00:00Z,https://moss.example/,,9f2c,1
    2026-10-05T09:00:04Z,https://moss.example/now,https://moss.example/,07be,2

A time is ISO 8601, or Unix seconds or milliseconds, and is shown in UTC. `worker` and `status` are
optional. A blank may be written as `-`, `null`, `\N`, `None`, `NaN`, `NA`, `<NA>`, `N/A`, `nil` or
`undefined`, in any case. Lines that can't be read are skipped and reported.

If a log's earliest fetch is before the year 2000, in UTC, a notice gives that year for as long as the
log is open, since its times may have been misread.

A log is read as UTF-8, and no other encoding is guessed. In any field, a byte that isn't valid UTF-8 is
read as its escape, so E9 is `%E9`. Addresses or fingerprints that differ in such a byte stay apart.

A blank fingerprint, or a status that says that the fetch failed, means that there was no content. The
first of these that fits a status decides, and any other status is ignored:

1. It begins with a number, as `503`, `503.0`, `200 no error` and `HTTP/1.1 503 Service Unavailable`
   do. It failed unless that's from 200 to 299.
2. It contains `error`, `fail`, `refused`, `timeout`, `timedout` or `timed out`, in any case. It
   failed, even if it goes on `after 200 ms`.
3. It ends with a number of three digits, as `Not Found (404)` does. It goes by that number.

A log is refused if it has no field for the referrer, or none for the fingerprint. The page says
which (the referrer, if both), and keeps the log that was open. In JSON Lines, it's enough that one
line has the field, even if it's null or empty. A JSON list or object with anything in it serves as a
fingerprint, but as a referrer it gets its line skipped.

A field may go by other names. The first of them that a header or a JSON line has decides, whatever its
value, so a null `fingerprint` isn't filled in from `hash`. They're tried in this order:

- `time`, `timestamp`, `ts`, `fetched_at`, `datetime`, `date`
- `url`, `address`, `uri`
- `referrer`, `referer`, `via`, `parent`, `from`
- `fingerprint`, `content_hash`, `hash`, `digest`, `checksum`, `simhash`
- `worker`, `worker_id`, `thread`
- `status`, `status_code`

On the page:

- **The chart.** New pages rise from each lane's line, and all other fetches hang below it. Drag to
  pan. Double-click, pinch, Ctrl-scroll or press + and - to zoom, down to single fetches by worker.
  Point at a bar or a dot to read it. In the lanes, Shift and the arrow keys do the same, and Enter
  opens its family. A label that would be cut off at the end of the axis is left out.
- **Worker** shows one worker's fetches, when the log has two or more. Workers are in order of name,
  whatever its case, with `w2` before `w10`. Fetches with a blank worker are one worker, “No name”,
  which comes last. Every log opens on “All workers”, and the choice isn't saved. A worker that's
  really called by one of those two labels is shown in quotes.
- **Families** are addresses of one shape, such as `/calendar/{n}/{n}/{n}`. Pick one, in the list or
  the chart, to see the evidence, the trail to its first link, and what excluding it would cost.
- **Bursts** and **Dry hours** list those, and zoom to the one that you pick.
- **Exclusions** are patterns, in which `{n}` is a number, `*` is one name or value, and `**` is
  anything. Each is outright, or has a *cap*, which lets the pattern's first addresses through. Those
  for your own logs are kept in the browser, with their caps.
- **Downloads.** `exclusions.txt` has a regular expression for each outright exclusion, and no others.
  `caps.tsv` has no header, and a line for each capped pattern in the list's order: the cap, a tab, and
  the regular expression. Neither is offered when it would be empty.

## The rules that it keeps

**A family is a trap only when its addresses keep multiplying while new content dries up.** Its
fetches are cut into four quarters. In each of the last two, there have to be at least 10 new
addresses, on at least a quarter of the fetches, and no more than one new page for every ten of
them. A new page is a fingerprint that no earlier fetch had, on any site. An address counts once it
has answered with content, so an outage isn't a trap. **A fetch whose status says that it failed is
never a new page or a new address.**

**A family whose last quarter found no new page is never marked “Finding pages”.** One that's no trap
gets the first of these marks that fits:

1. “Too few to tell”, if it has fewer than 40 fetches.
2. “No content”, if more than half of the fetches in its last two quarters brought none.
3. “Finding pages”, if those two quarters together have more than one new page for every ten of their
   fetches, and so has the last quarter by itself.
4. “Little new”.

Addresses that differ only in their scheme, their port or `www.` are one address when families are
formed, counted and judged. It's new once, when any spelling of it first answers with content, though
every fetch counts as a fetch. Routes, trails and previews take each spelling for a page of its own.
Escapes are tidied as a log is read, so `é`, `%C3%A9` and `%c3%a9` are the same everywhere, as are `~`
and `%7E`.

**An exclusion's preview counts exactly the logged pages that would lose their route in.** A route
follows logged links and assumed redirects from an entrance, and touches no excluded address. With
nothing excluded, every logged page has one. A *real page* is lost when no address with its fingerprint
keeps a route. A preview is on top of the other exclusions that you've chosen. That all holds with or
without caps. A page that no exclusion excludes, but that loses its route, is *stranded*. The *matched*
pages are those that are excluded themselves, so they leave out any that a cap lets through.

Entrances are judged by the address, in all of its spellings. There are three kinds:

- A *seed* is a page whose first fetch has no referrer, and is also the first fetch of its address. The
  first is the earliest, and on a tie the one on the earlier line. A page's later fetches with no
  referrer give no route, and still count as fetches of it.
- A referrer that's named at an earlier time than any fetch of its address.
- Pages may name each other in a circle at one instant, or a page may name itself. If nothing else
  leads into such a circle, the first of its pages to be named.

A page may be of neither of the first two kinds, though its own first fetch has no referrer, or it's
named at an earlier time than any fetch of its own. Then it gets an *assumed redirect* from the spelling
that was fetched first. That serves routes as a logged link does, and is no fetch. Nothing else joins
two spellings. A trail goes on through one where it would otherwise stop, and marks it.

**Every logged page that a preview keeps has a route from a seed, or is counted as in doubt.** A page is
*in doubt* if it keeps a route, but no route from a seed. A preview and the total say how many are, once
their exclusions apply, and that the loss may be greater for that reason. They say nothing of it when
there are none. Pages in doubt count as kept in every other figure.

**A cap of N lets each site's first N addresses through, with all of their fetches, and excludes the
rest.** The addresses that a pattern matches take their *places* in the order that the log first names
them, as a fetch or as a referrer. That's by time, then by line, with a line's referrer before its own
address. Each site is counted by itself, and all spellings of an address share one place. A fetch with
no content takes a place like any other, and other exclusions never change the places.

A cap is a whole number of up to nine digits, with no sign or commas. Blank or 0 means an outright
exclusion, and anything else gets a message and no preview.

**A pattern is chosen once, however its escapes are spelled.** It's listed with its escapes tidied, as
a family is. Adding it with another cap replaces the old one, in its place in the list, and that preview
leaves the old one out. Opening a family fills in its pattern's chosen cap, or else a blank. If a saved
list has a pattern twice, the cap that's further down stands, in the place that's further up.

**The safe cap loses no real page, and every smaller cap loses at least one.** That's on top of your
other exclusions. Every preview gives it, with the fetches that it would save and a button that fills
it in. If it's 0, the pattern can be excluded outright. If it would save no fetch, the preview says
that instead, and has no button.

**“Cap every trap” never adds to the real pages lost, and leaves your earlier choices as they were.**
It's in the Exclusions tab when the log has a trap. It takes the traps with the most fetches first,
and adds each one's shape with its safe cap, on top of everything chosen by then. It skips a shape
that's already chosen, or whose safe cap would save no fetch, and says how many it added and skipped.

**Politeness gaps are measured per site, across all workers.** A site is a host, whatever its scheme,
its port or its `www.`. A fetch is too soon if any worker fetched that site less than the polite gap
before it.

**Every fetch is shown for exactly one worker, and “All workers” gives the whole log's figures.** With
one picked, the headline, its bar, the legend from “New page” to “Too soon”, the lanes and their labels
have only its fetches. A site that it never fetched has no lane, and the others keep their order.
Pointing and the keys read only what's drawn.

A fetch is still judged against the whole log. So it's no new page if another worker found that content
first, and it's too soon if it follows another worker's too closely. From close up, its red line then
goes back to where that worker's dot would be. A worker's bursts are those that it has any fetch in,
even just the first, and each is listed whole. A site's name keeps its trap's color for every worker.

**Picking a worker changes no preview, total, download or saved exclusion.** The curve, the dry hours,
Families and Exclusions cover the whole log, and the page says so. Switching keeps the zoom, the polite
gap, the open tab and family, and whatever you've typed.

## What's proved, and what's only tested

The proofs start once a log's lines have been read into times, addresses and fingerprints, and a
pattern into its site and wildcards. They end before anything is drawn.

What they say of a loss is about the routes in this log, and counts pages in doubt as kept. So if any
are in doubt, even a safe cap or “Cap every trap” may cost your crawler a real page.

This is proved for every log and pattern:

- **The log.** There's one fetch for each line that was read, in order of time, with ties in the order
  of their lines. It starts at its earliest fetch. No sites, pages, referrers, workers or fingerprints
  get mixed up. A fetch counts as a new page exactly when its fingerprint is new, and the curve is given
  just those fetches. Each site has one lane, with its own fetches and their count of new pages.
- **Traps.** A family is called a trap exactly when its fetches meet the rule above, and its quarters
  have the counts that the rule used. Every spelling of an address is in one family, and the address is
  new just once, when it first brings content. Every trap has repeated some content, and still had new
  addresses in its last quarter. The wasted fetches are those in a trap that found no new page.
- **The other marks.** Each follows the list above, given which of a family's fetches had content and
  which were new pages. A family that's “Finding pages” has more than one new page for every ten fetches
  in its last quarter.
- **Trails.** Each step follows a logged link from the step before, or an assumed redirect, and
  says which. The steps are in order of time, and the last is a fetch of the family.
- **Entrances.** Every seed is one, and so is every page that's a referrer at an earlier time than any
  fetch of its address. The only others are pages that the log names as a referrer before it fetches
  them, and that no other entrance leads to. With nothing excluded, every logged page has a route in.
  Routes use all the logged links and assumed redirects, and nothing else.
- **Previews and the total.** A pattern matches just the addresses that its site and wildcards
  describe. They take their places as the rule above says, and a cap excludes just those past it. With
  or without caps, the counts of matched pages, stranded pages, pages in doubt and fetches are exact.
  Each real page that's lost is listed once, and no other is listed. An excluded page never counts as
  kept, and a pattern that matches nothing costs nothing. If no page is in doubt, every logged page
  that's kept has a route from a seed.
- **The safe cap.** It loses no real page, every smaller cap loses at least one, and its count of
  fetches is exact. A preview lists a lost real page exactly when its cap is below the safe one.
- **Cap every trap.** Each exclusion that it adds has the safe cap on top of all before it, saves a
  fetch, and is for a pattern that wasn't already chosen. No real page is lost afterward that wasn't
  before.
- **The list of exclusions.** Whatever was saved, no two of its patterns are read as the same site, text
  and wildcards. Merging a list keeps every pattern, with the last cap that it was given.
- **Politeness.** A gap is the time since the site's latest fetch by any worker, in whole milliseconds.
  A fetch is too soon exactly when that's less than the polite gap.
- **Workers.** Each is offered once, and every fetch is shown for exactly one of them. A worker's lanes
  are those of the sites that it fetched, in the same order, with just its own fetches and their count
  of new pages. Its counts from “New page” to “Too soon” are exact. “All workers” has the whole log's
  lanes and counts.

Three things are proved about reading a log:

- A file that's valid UTF-8 gives just its own text. Escaping the bytes of any other is only tested.
- A line whose status says that it failed gets no fingerprint, so it's no new page or new address.
  Finding the status in a line, and whether it begins or ends with a number, is only tested.
- The page never reads a file of over 150 MB. That relies on Stet's experimental model of a page. A
  smaller file can still run the tab out of memory.

A proof doesn't promise that the work will finish. Some indexes and sums are only checked at run time,
and one that failed would stop that step with an error, and not give a wrong figure.

The rest is only tested:

- The rest of reading or refusing a log, including which field is which. Reading an address's site and
  path, a pattern's wildcards, or a cap. That all the spellings of a pattern are read as one.
- Which addresses make up a family, and so whether an endless one is noticed at all. That its shape
  matches all of them, its count of addresses, and which of its fetches count toward “No content”.
- That “Cap every trap” takes each trap's shape, in order, and skips no more than it should.
- That a trail goes back as far as the log can say, takes a logged link before an assumed redirect,
  and ends at the family's first link.
- Which of a circle's pages is its entrance. A slow model of the whole preview rule checks that.
- That the downloaded regular expressions match what a preview does. test/regexes.stet runs them in
  Node's engine on every short pattern and path, on each printable character in each of its spellings,
  and on look-alike hosts.
- That one log of 150 MB opens in a fresh tab, previews and shows one worker, and that a byte more is
  refused. test/largest_log.mjs tries that in Chromium.
- Keeping the list of exclusions: its order, saving it, replacing a cap, leaving your earlier choices as
  they were when traps are added, and which file each goes in.
- The order of the workers, which bursts are a worker's, and that picking one changes no preview, total
  or download. The compiler checks that picking one doesn't touch what's saved.
- Gathering bursts and dry hours, the curve's count “if excluded”, and that the rules are given the
  exclusions, worker and polite gap that you chose.
- All that's drawn or read out, including the notice of early times. The page tests read figures and
  drawings back from logs that were worked out by hand.

## Limits

- A log only has the links that the crawler followed, so a page may have routes that it can't show.
- A cap is only safe for this log, since another crawl may meet the addresses in another order.
- A log can't always tell a seed from a revisit. A true seed that the crawler first reached by a link
  is taken for an ordinary page, so a preview may show more loss than there would be.
- A redirect to another path or site, a skipped line, a worker's fast clock, a circle or a log that
  starts in mid-crawl can give an entrance that's no seed. The log can't settle those, so they stay
  entrances, and the pages that rest on them are in doubt. The loss may then be greater than a preview
  shows. Nor can it say which page of a circle came first, so a preview that cuts into one may be off
  either way.
- A log can't show that an assumed redirect happened, or from which spelling. A true seed whose address
  was first fetched under another spelling is taken for a redirect too.
- Fingerprints are compared exactly. A calendar whose empty days each hash differently looks like new
  pages, so fingerprint the main text. A placeholder that's repeated counts as one real page.
- A log can't settle what its numbers mean. A time below 100,000,000,000 is read as Unix seconds, and
  one up to 100 times that as milliseconds, even if it's a duration or a date such as `202610050900`.
  That only gets the notice if it puts a fetch before 2000, and the figures are still the misread ones.
- A status that words a failure in another way, such as `reset` or `Not Found`, is ignored. So is a
  number in the middle of one.
- A family stays within one host and one list of query fields, so endless subdomains aren't grouped,
  and nor is a field whose name grows, as in `?amp;amp;page=2`.
- The regular expressions take addresses as a log has them, with any capitals in the scheme or host,
  user name, fragment or escapes. They may still differ from the preview on a `%` that begins no
  escape, which a pattern and a crawler should both write as `%25`, or where a wildcard ends inside an
  escape. A pattern can't have a fragment.
- The regular expressions only take a byte that isn't UTF-8 as its escape. So the one for `/journ%E9e`
  matches neither the raw byte nor `/journée`, and your crawler has to escape the address first.
- A JSON log that writes such a byte as half of a surrogate pair, as in `\udce9`, is valid UTF-8. Every
  such half is read as `�`, so addresses or fingerprints that differ only there are taken for one.
- A log of 300,000 fetches took about 6 seconds and 600 MB to open. Files over 150 MB are refused.
  One of that size with 3.8 million short lines took 80 seconds and 3 GB, and 8 seconds for a preview.
- “Cap every trap” walks the log once for each trap, and the page waits for it. On 300,000 fetches,
  100 traps took about 3 seconds.
- Switching workers took about 0.2 seconds on 300,000 fetches, and up to 1.6 on 2.1 million. Every
  worker is listed, and 100,000 of them added 3 seconds to opening a log.
- A trail covers the whole log, so its times may zoom to a fetch that the picked worker doesn't show.
- Of several files that are dropped together, only the first is opened.

## The code

In site/src, log/ reads a file, rules/ has the rules and their proofs, and chart/ has the geometry.
None of those has any state. state/ and views/ are the page, and sample/ makes up the week.

The page uses Stet's look, data_table, gestures, zoomable's buttons, code_view, uploads, icons, tabs,
dialog and text_order. These parts were left out:

- `Zoomable` itself magnifies a picture both ways. The chart zooms in time alone, and is redrawn.
- range_slider would need 60,000 steps to pick ten seconds out of a week.
- tooltips attach to an element, and a lane's bars are one path, so the readout follows the pointer.
- panes stay side by side, and the sidebar has to go under the chart on a phone.
- tree_view is for branches, and a trail has none.
- toasts go away, and a file's problems should stay until they've been read.
- combobox is for more options than can be scrolled through, and a crawler has few workers.
- shortcuts isn't needed, since the chart's keys only apply while its lanes have the focus.
