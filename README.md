# Where the Crawler Went

Your crawler ran all week and added very little. This web page reads its log and shows you why. It
draws a lane of fetches for each site, under a curve of new pages found. It picks out endless link
traps, impolite bursts and the hours that found nothing new. Then it helps you to keep the crawler
out of a trap without losing the pages that you want.

The page has no server, so your log never leaves the browser. It's written in Stet, whose pages are
experimental, and it has only been tried in Chromium.

## Try it on the sample

You need Stet, and Node 22.15 or later. Run this in the project's folder:

    stet run --watch

1. **Open http://127.0.0.1:8080.** The page starts on a made-up week. Its headline says “19,550
   fetches in 7 days found 1,571 new pages. 4 traps wasted 88% of the fetches.”
2. **Open the calendar.** The Families tab groups addresses of one shape into a *family*. Click the
   first, `/calendar/{n}/{n}/{n}` on stjudes-choir.example, where `{n}` stands for any number. It's
   marked “Trap”. Its 7,400 fetches found 13 new pages, all in the first quarter of those fetches.
3. **Follow its trail.** The *trail*, under “How the crawler got in”, is the chain of links that
   first led to the family. This one has five steps. It starts at `ringroad.example/`, passes
   through the choir's news, and enters the calendar at `/calendar/2026/10/05`. Click a time to see
   it in the chart.
4. **See what excluding it would lose.** An *exclusion* tells your crawler to skip some addresses.
   Under “If you excluded it” is a *preview* of what that would have done to this week. It would
   save 7,431 fetches, of the calendar's 7,400 pages and of 31 more that are only reached through
   them. But it would lose 44 *real pages*, whose content is nowhere else, and cut off all of
   ada-plays-cello.example.
5. **Press “Use the safe cap”.** A *cap* lets the first few addresses through and excludes the rest.
   The *safe cap* is the smallest that loses no real page, and here it's 343. The preview now saves
   7,057 fetches, and loses 0 real pages. Press “Add this exclusion”.
6. **Download the result.** Go to the Exclusions tab and press “Download the caps”. You get
   `caps.tsv`, whose one line has 343, a tab, and a regular expression for the calendar. Have your
   crawler fetch only the first 343 addresses that match it.

To deal with the other three traps too, press “Cap every trap”. The four exclusions together save
16,797 fetches, and still lose no real page.

There's more to explore:

- In the chart, new pages rise from each lane's line, and all other fetches hang below it. Drag to
  pan. Double-click, pinch, Ctrl-scroll or press + and - to zoom, down to single fetches by worker.
- Point at a bar or a dot to read it, and click it to open its family. In the lanes, Shift and the
  arrow keys read each one too, and Enter opens its family.
- The Bursts tab lists runs of fetches that came too fast for one site. The Dry hours tab lists the
  hours in which the crawler ran and found nothing new. Pick one of either to zoom to it.
- If a log has two or more workers, the “Worker” menu shows one at a time.

## Open your own log

Press “Open your log”, or drop a file on the page. It can be CSV, TSV or JSON Lines of up to 150 MB,
with one fetch to a line:

    time,url,referrer,fingerprint,worker
    2026-10-05T09:00:00Z,https://moss.example/,,9f2c,1
    2026-10-05T09:00:04Z,https://moss.example/now,https://moss.example/,07be,2

| Field | What it holds | Its other names, in order |
|-|-|-|
| `time` | It's ISO 8601, or Unix seconds or milliseconds. The page shows it in UTC. | `timestamp`, `ts`, `fetched_at`, `datetime`, `date` |
| `url` | It's the whole http or https URL that was fetched. | `address`, `uri` |
| `referrer` | It's the URL whose link was followed, or a blank if there was none. | `referer`, `via`, `parent`, `from` |
| `fingerprint` | It's a hash of the content, or a blank if there was no content. | `content_hash`, `hash`, `digest`, `checksum`, `simhash` |
| `worker` | It names who made the fetch, and is optional. | `worker_id`, `thread` |
| `status` | It says whether the fetch failed, and is optional. | `status_code` |

The first of a field's names that a header or a JSON line has decides, whatever its value. So a null
`fingerprint` isn't filled in from `hash`. You may write a blank as `-`, `null`, `\N`, `None`,
`NaN`, `NA`, `<NA>`, `N/A`, `nil` or `undefined`, in any case. A JSON list or object with anything
in it serves as a fingerprint, but as a referrer it gets its line skipped.

A fetch that failed has no content, whatever its fingerprint. The first of these that fits a status
decides whether it failed, and any other status is ignored:

1. It begins with a number, as `503`, `503.0`, `200 no error` and `HTTP/1.1 503 Service Unavailable`
   do. The fetch failed unless that's from 200 to 299.
2. It contains `error`, `fail`, `refused`, `timeout`, `timedout` or `timed out`, in any case. The
   fetch failed, even if the status goes on `after 200 ms`.
3. It ends with a number of three digits, as `Not Found (404)` does. It goes by that number.

A log is read as UTF-8, and no other encoding is guessed. In any field, a byte that isn't valid
UTF-8 is read as its escape, so E9 is `%E9`, and values that differ in such a byte stay apart.

The page tells you when something is wrong with a log:

- It skips the lines that it can't read, and reports them.
- It refuses a log that has no field for the referrer, or none for the fingerprint. It says which
  (the referrer, if both), and keeps the log that was open. In JSON Lines, it's enough that one line
  has the field, even if it's null or empty.
- If the earliest fetch is before the year 2000, in UTC, the times may have been misread. A notice
  then gives that year for as long as the log is open.

## The rules

The first three rules are SPEC.md's, and the others fill them in.

**A family is a trap only when its addresses keep multiplying while new content dries up.** Its
fetches are cut into four quarters. Each of the last two has to have at least 10 new addresses, on
at least a quarter of its fetches, and no more than one new page for every ten of those addresses. A
*new page* is a fingerprint that no earlier fetch had, on any site. An address is *new* once, when
it first answers with content. So a fetch that failed is never either, and an outage isn't a trap.

**An exclusion's preview counts exactly the logged pages that would lose their route in.** A *route*
follows links from an entrance, such as a page where the crawl began, and touches no excluded page.
With nothing excluded, every logged page has one. The pages that lose theirs are *matched* if
they're excluded themselves, and *stranded* if they aren't. A real page is lost when no page with
its fingerprint keeps a route. A preview is on top of the other exclusions that you've chosen, and
the Exclusions tab has their *total*.

**Politeness gaps are measured per site, across all workers.** A fetch is *too soon* if any worker
fetched that site less than the polite gap before it. You choose the gap in the Bursts tab.

### Sites, addresses and pages

A *site* is a host, whatever its scheme, its port or its `www.`. An *address* is a site with a path
and any query. A *page* is one spelling of an address, so `http://www.a.example/x` and
`https://a.example/x` are two pages with one address. Families and caps go by addresses, though
every fetch counts as a fetch. Routes, trails and previews go by pages.

Escapes are tidied in logs and in exclusions alike. So `é`, `%C3%A9` and `%c3%a9` are the same
everywhere, as are `~` and `%7E`, and the page shows the tidied form.

### Families that aren't traps

Such a family gets the first of these marks that fits:

1. It's “Too few to tell” if it has fewer than 40 fetches.
2. It's “No content” if more than half of the fetches in its last two quarters brought none.
3. It's “Finding pages” if those two quarters together have more than one new page for every ten of
   their fetches, and so has the last quarter by itself. So one that has dried up never gets this
   mark.
4. Otherwise it's “Little new”.

### Where routes begin

A route begins at an *entrance*, of which there are three kinds:

- A *seed* is a page whose first fetch has no referrer, and is also the first fetch of its address.
  The first is the earliest, and on a tie the one on the earlier line. A page's later fetches with
  no referrer give no route, and still count as fetches of it.
- A referrer is an entrance if it's named at an earlier time than any fetch of its address.
- Pages may name each other in a circle at one instant, or a page may name itself. If nothing else
  leads into such a circle, the first of its pages to be named is an entrance.

A page may be of neither of the first two kinds, though its own first fetch has no referrer, or it's
named at an earlier time than any fetch of its own. Then it gets an *assumed redirect* from the
spelling that was fetched first. That serves routes as a logged link does, and is no fetch. Nothing
else joins two spellings. A trail goes on through one where it would otherwise stop, and marks it.

A logged page is *in doubt* if it keeps a route, but no route from a seed. If any are in doubt once
their exclusions apply, a preview and the total say how many, and that the loss may be greater. Such
pages count as kept in every other figure.

### Exclusions and caps

**An exclusion is a pattern, which is either excluded outright or has a cap.** In a pattern, `{n}`
is a number, `*` is one name or value, and `**` is anything. A cap is a whole number of up to nine
digits, with no sign or commas. Blank or 0 means outright, and anything else gets a message and no
preview.

**A cap of N lets each site's first N addresses through, with all of their fetches, and excludes the
rest.** The addresses that a pattern matches take their *places* in the order that the log first
names them, as a fetch or as a referrer. That's by time, then by line, with a line's referrer before
its own address. A fetch with no content takes a place like any other, and other exclusions never
change the places.

**A pattern is chosen only once.** Adding it with another cap replaces the old one where it stands
in the list, so that preview leaves the old one out. Opening a family fills in its pattern's chosen
cap, or else a blank.

**The safe cap loses no real page, and every smaller cap loses at least one.** That's on top of your
other exclusions. Every preview gives it, with the fetches that it would save and a button that
fills it in. If it's 0, the pattern can be excluded outright. If it would save no fetch, the preview
says that instead, and has no button.

**“Cap every trap” never adds to the real pages lost, and leaves your earlier choices as they
were.** It's offered when the log has a trap. It takes the traps with the most fetches first, and
adds each one's shape with its safe cap, on top of everything chosen by then. It skips a shape
that's already chosen, or whose safe cap would save no fetch, and says how many it added and
skipped.

**The exclusions for your own logs are kept in the browser,** and the sample's aren't. If a saved
list has a pattern twice, it's listed where it first comes, with the cap that's further down.

**There are two downloads, and neither is offered when it would be empty.** `exclusions.txt` has a
regular expression for each outright exclusion. `caps.tsv` has a line for each capped pattern, in
the list's order and with no header. Each line is the cap, a tab, and the regular expression.

### Workers and the chart

**Every fetch is shown for exactly one worker, and “All workers” gives the whole log's figures.**
With one picked, the headline, its bar, the legend from “New page” to “Too soon”, the lanes and
their labels have only its fetches. A site that it never fetched has no lane, and the others keep
their order. Pointing and the keys read only what's drawn. Its bursts are those that it has any
fetch in, even just the first, and each is listed whole.

**Picking a worker changes nothing else.** A fetch is still judged against the whole log, so the red
line of one that came too soon may go back to where another worker's dot would be. A site's name
keeps its trap's color. The curve, the dry hours, Families and Exclusions cover the whole log, and
the page says so. No preview, total, download or saved exclusion changes. Nor does the zoom, the
polite gap, the open tab or family, or anything that you've typed.

Workers are listed in order of name, whatever its case, with `w2` before `w10`. Fetches with a blank
worker are one worker, “No name”, which comes last. Every log opens on “All workers”, and the choice
isn't saved. A worker that's really called by one of those two labels is shown in quotes.

A label that would be cut off at the end of the chart's axis is left out.

## What's proved, and what's only tested

The proofs start once a log's lines have been read into times, pages and fingerprints, and a pattern
into its site and wildcards. They end before anything is drawn. What they say of a loss is about the
routes in this log, and counts pages in doubt as kept.

This is proved for every log and pattern:

- **The log.** There's one fetch for each line that was read, in order of time, with ties in the
  order of their lines. It starts at its earliest fetch. No sites, pages, referrers, workers or
  fingerprints get mixed up. A fetch counts as a new page exactly when its fingerprint is new, and
  the curve is given just those fetches. Each site has one lane, with its own fetches and their
  count of new pages.
- **Traps.** A family is called a trap exactly when its fetches meet the rule, and its quarters have
  the counts that the rule used. Every spelling of an address is in one family, and the address is
  new just once. Every trap has repeated some content, and still had new addresses in its last
  quarter. The wasted fetches are those in a trap that found no new page.
- **The other marks.** Each follows its rule, given which of a family's fetches had content and
  which were new pages. A family that's “Finding pages” has more than one new page for every ten
  fetches in its last quarter.
- **Trails.** Each step follows a logged link from the step before, or an assumed redirect, and says
  which. The steps are in order of time, and the last is a fetch of the family.
- **Entrances.** Every page of the first two kinds is one. The only others are pages that the log
  names as a referrer before it fetches them, and that no other entrance leads to. With nothing
  excluded, every logged page has a route. Routes use all the logged links and assumed redirects,
  and nothing else.
- **Previews and the total.** A pattern matches just the addresses that its site and wildcards
  describe. They take their places by the rule, and a cap excludes just those past it. The counts of
  matched pages, stranded pages, pages in doubt and fetches are exact. Each real page that's lost is
  listed once, and no other is listed. An excluded page never counts as kept, and a pattern that
  matches nothing costs nothing. If no page is in doubt, every logged page that's kept has a route
  from a seed.
- **The safe cap.** It meets its rule, and its count of fetches is exact. A preview lists a lost
  real page exactly when its cap is below the safe one.
- **Cap every trap.** Each exclusion that it adds has the safe cap on top of all before it, saves a
  fetch, and is for a pattern that wasn't already chosen. No real page is lost afterward that wasn't
  before.
- **The list of exclusions.** Whatever was saved, no two of its patterns are read as the same site,
  text and wildcards. Merging a list keeps every pattern, with the last cap that it was given.
- **Politeness.** A gap is the time since the site's latest fetch by any worker, in whole
  milliseconds. A fetch is too soon exactly when that's less than the polite gap.
- **Workers.** Each is offered once, and every fetch is shown for exactly one of them. A worker's
  lanes are those of the sites that it fetched, in the same order, with just its own fetches and
  their count of new pages. Its counts from “New page” to “Too soon” are exact. “All workers” has
  the whole log's lanes and counts.

Three things are proved about reading a log:

- A file that's valid UTF-8 gives just its own text. Escaping the bytes of any other is only tested.
- A line whose status says that it failed gets no fingerprint. Finding the status in a line, and
  whether it begins or ends with a number, is only tested.
- The page never reads a file of over 150 MB. That relies on Stet's experimental model of a page.

A proof doesn't promise that the work will finish. Some indexes and sums are only checked at run
time, and one that failed would stop that step with an error, and not give a wrong figure.

Everything else is only tested:

- Tests cover the rest of reading or refusing a log, including which field is which. They cover
  reading a URL, a pattern or a cap, and that all the spellings of a pattern are read as one.
- They cover which addresses make up a family, and so whether an endless one is noticed at all. They
  check that its shape matches all of them, its count of addresses, and which of its fetches count
  toward “No content”.
- They check that a trail goes back as far as the log can say, takes a logged link before an assumed
  redirect, and ends at the family's first link.
- A slow model of the whole preview rule checks which of a circle's pages is its entrance.
- Tests check that “Cap every trap” takes each trap's shape, in order, skips no more than it should,
  and leaves your earlier choices alone. They check the list's order, saving it, replacing a cap,
  and which file each exclusion goes in.
- test/regexes.stet checks that the downloaded regular expressions match what a preview does. It
  runs them in Node on every short pattern and path, on each printable character in each of its
  spellings, and on look-alike hosts.
- Tests check the order of the workers, which bursts are a worker's, and that picking one changes no
  preview, total or download. The compiler checks that picking one doesn't touch what's saved.
- They cover gathering bursts and dry hours, the curve's count “if excluded”, and that the rules are
  given the exclusions, worker and polite gap that you chose.
- The page tests read back what's drawn and said, from small logs that were worked out by hand. One
  of them follows the sample's steps above.
- test/largest_log.mjs checks in Chromium that one log of 150 MB opens in a fresh tab, previews and
  shows one worker, and that a byte more is refused.

## Limits

### These can lose your work or give a wrong figure

- A double click on an exclusion's Remove button also removes the next one, and there's no undo.
- Opening a log of nearly 150 MB while another is being previewed takes about all the memory that a
  tab may have, and has crashed it in some tries. A single log under the limit can run it out of
  memory too.
- Advice is given even when pages are in doubt. So the safe cap, “you can exclude this pattern
  outright” or “Cap every trap” may cost your crawler a real page, though the preview says that 0
  are lost.
- An outage can be called a trap if its error pages have a fingerprint and their status is missed.
  These are all missed:
  - A failure is worded another way, as in `Not Found`, `ECONNRESET`, `404-NotFound` or `http_404`,
    or its number is in the middle.
  - Its first word begins with “http” and a 2xx number follows, as in `httpx.ReadTimeout 200 ms`.
  - It's in `status_code`, and the log also has a `status`, such as `done`.
  - The field is called `Status` in JSON Lines, where names have to be in lower case.
- A JSON status such as `{"code":200,"error":null}` is read as a failure.
- Some endless families aren't noticed, so the page may say “No traps were found”. That goes for
  endless subdomains, a query field whose name grows (`?amp;amp;page=2`), paths with two UUIDs or
  two random words, and tags that combine (`/tag/a/c/d`). Seven real folders of its own size can
  hide a calendar.
- Fingerprints are compared exactly. A calendar whose empty days each hash differently looks like
  new pages, so fingerprint the main text. A placeholder that's repeated counts as one real page.
- A download can block less than its preview says. A `%` that begins no escape, as in `/50%-off`, is
  only matched as `%25`, and a pattern has to spell it so too. A byte that isn't UTF-8 is only
  matched as its escape, so the expression for `/journ%E9e` takes neither the raw byte nor
  `/journée`. The two may also differ where a wildcard ends inside an escape. Otherwise the
  expressions take URLs as a log has them, with any capitals in the scheme or host, user name,
  fragment or escapes.
- Some good lines are reported and skipped, and the figures then leave them out. That happens to a
  host in its own alphabet (write `bücher.example` in its `xn--` form), to a TSV cell that begins
  with a stray quote, and to a bare `NaN` in JSON Lines.
- Of several files that are dropped together, only the first is opened, and the page doesn't say so.
- A time below 100,000,000,000 is read as Unix seconds, and one up to 100 times that as
  milliseconds, even if it's a date such as `202610050900`. A `time` column of durations wins over a
  `timestamp` column. You only get the notice if a fetch falls before 2000, and the figures are
  still the misread ones.
- If JSON writes a byte as half of a surrogate pair, as in `\udce9`, it's read as `�`. So addresses
  or fingerprints that differ only there are taken for one.
- If a log starts inside a trap, its trail calls a link within the trap “the first link into the
  family”.

### A log can't show everything

- It only has the links that the crawler followed, so a page may have routes that it can't show.
- A cap is only safe for this log, since another crawl may meet the addresses in another order.
- A true seed that the crawler first reached by a link is taken for an ordinary page, so a preview
  may show more loss than there would be.
- A redirect to another path or site, a skipped line, a worker's fast clock, a circle or a log that
  starts in mid-crawl can give an entrance that's no seed. The pages that rest on it are in doubt.
  Nor can a log say which page of a circle came first, so a preview that cuts into one may be off
  either way.
- It can't show that an assumed redirect happened, or from which spelling. A true seed whose address
  was first fetched under another spelling is taken for a redirect too.

### These get in your way

- One torn line near the top can get a whole log refused for having no “time” column. That happens
  if the URLs after it are full of semicolons, or of commas in a TSV.
- Searching the families for a mark finds nothing, unless it's “Trap”.
- The chart keeps panning until your next click if you scroll a lane out of view while dragging it,
  and then let go over the sidebar.
- A window that's about 500 pixels tall, or less, leaves little room for the lanes, and doesn't
  scroll.
- A trail covers the whole log, so its times may zoom to a fetch that the picked worker doesn't
  show.
- A pattern can't have a fragment.

### Large logs are slow

- A log of 300,000 fetches took about 6 seconds and 600 MB to open. One of 150 MB with 3.8 million
  short lines took 80 seconds and 3 GB, and 8 seconds for a preview.
- “Cap every trap” walks the log once for each trap, and the page waits for it. On 300,000 fetches
  with 100 traps of 1,500 each, it has taken from 3 to 22 seconds. It took 3 to 5 with each trap on
  its own site, and 15 to 22 with all of them on one site and alike until their queries. On 200,000
  fetches with 2,000 traps, it took over a minute.
- Once all the traps of those logs were capped, each change to a typed pattern took up to 9 seconds.
- Switching workers took about 0.2 seconds on 300,000 fetches, and up to 1.6 on 2.1 million. Every
  worker is listed, and 100,000 of them added 3 seconds to opening a log.

## The code

    stet test       # runs the tests, which need Chromium; --scripts adds those in test/
    stet prove      # proves the claims
    stet release    # writes the site to site/dist

The code is in site/src, with its tests in the .tests files. Only state/ and views/ have any state.

- log/ turns a file into entries. Start at reader.stet, and see page.stet for pages and addresses.
- rules/ has the rules and their proofs. report.stet works out a log once, verdict.stet gives the
  marks, loss.stet makes a preview, and chosen.stet keeps the list of exclusions.
- chart/ has the chart's geometry.
- state/ has what's open, typed and chosen. Only saved.stet touches what's kept in the browser.
- views/ draws the page, which app.stet puts together.
- sample/ makes up the week, and helpers/ has what the tests share.

The page uses Stet's look, data_table, gestures, zoomable's buttons, code_view, uploads, icons,
tabs, dialog and text_order. These parts were left out:

- `Zoomable` itself magnifies a picture both ways. The chart zooms in time alone, and is redrawn.
- range_slider would need 60,000 steps to pick ten seconds out of a week.
- tooltips attach to an element, and a lane's bars are one path, so the readout follows the pointer.
- panes stay side by side, and the sidebar has to go under the chart on a phone.
- tree_view is for branches, and a trail has none.
- toasts go away, and a file's problems should stay until they've been read.
- combobox is for more options than can be scrolled through, and a crawler has few workers.
- shortcuts isn't needed, since the chart's keys only apply while its lanes have the focus.
