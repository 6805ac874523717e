# Reviews

## 2027-01-09, at 85339ac

I built the page and drove it in Chromium 156. I tried odd times, hosts, escapes, statuses and quotes
in CSV, TSV and JSON Lines, a file cut short, the same log twice, replacing a cap, two tabs, a reload,
double clicks, a phone's width, and 1,500 random clicks and keys. I timed nine awkward logs of up to
200,000 fetches, and opened several of nearly 150 MB. On 208 random logs with no circles, the legend,
each worker's lanes, previews, safe caps and totals all agreed with a model written from README.md.

### Bugs, worst first

**1. A new cap doesn't replace the old one if the pattern's escapes are spelled another way.**

    time,url,referrer,fingerprint
    1791190800,https://a.example/,,f
    1791190805,https://a.example/café/1,https://a.example/,g1
    1791190810,https://a.example/café/2,https://a.example/,g2
    1791190815,https://a.example/café/3,https://a.example/,g3
    1791190820,https://a.example/café/4,https://a.example/,g4

In Exclusions, add `a.example/café/{n}` outright. Then open that family, which the page spells
`a.example/caf%C3%A9/{n}`, and add it with a cap of 4.

- Right: one exclusion with a cap of 4, a safe cap of 4, and no real page lost. README.md says that
  `é` and `%C3%A9` are the same everywhere, and that a pattern is chosen once and a new cap replaces
  the old.
- Seen: the preview says 0 real pages lost, with a safe cap of 0, “on top of 1 other exclusion”. Both
  are then listed, and the total still loses all 4 real pages. The same regular expression is in
  exclusions.txt and in caps.tsv, so the crawler would block the pages that the cap was meant to keep.

**2. In JSON Lines, a `null` fingerprint or referrer is filled in from another field.** Here `hash` is
the crawler's hash of the address:

    {"time":1791190800,"url":"https://a.example/","referrer":null,"fingerprint":null,"hash":"9f2c"}

- Right: no content. README.md says that `null` is a blank, and that a blank fingerprint means no
  content. The page agrees if it's `""`, or if the same fields are given as CSV.
- Seen: 1 new page, with no warning. Sixty such fetches give “60 new pages” and no dry hour, where the
  CSV gives 0 and 1. Likewise, a seed with `"referrer":null,"via":"seed"` is skipped for having a bad
  referrer, though it's read as a seed with `"referrer":""` or as CSV.

**3. Opening a large log while another is being previewed crashes the tab.** This writes 149.9 MB:

    name = lambda n: chr(97 + n % 26) + (name(n // 26) if n >= 26 else "")
    print("time,url,referrer,fingerprint,worker")
    for n in range(2_437_264):
        path = ["", "about", "now", "links", "blog/"][n % 5]
        referrer = f"https://{name(n // 5 if n % 5 else n // 50)}.org/" if n else ""
        mark = n * 2654435761 % 2**32
        print(f"{1791190800 + n // 4},https://{name(n // 5)}.org/{path},{referrer},{mark:x},{n % 8}")

Open it, click the first family, and open the file again.

- Right: it opens, as it did the first time, or is refused with a message. It's within the limit, and
  the page tells people to split a longer log, so they'll open such parts one after another.
- Seen: the tab crashed after about 90 seconds, in three tries of three, with a heap limit of 4.4 GB.
  It's near the edge: with no family open it got through, and so did four other logs of 139 to 150 MB.

**4. A failure is read as a success if its one word begins with “http” and a 2xx number follows.** Give
a fetch a fingerprint, and the status `httpx.ReadTimeout 200 ms`.

- Right: no content, by README.md's second rule for a status. It doesn't begin with a number, and it
  contains `timeout`.
- Seen: a new page.

### For the owner to decide

README.md names these gaps. I tried each, and it could hurt.

- **Advice is given despite doubt.** A calendar's day links to `b.example/blog`, which redirects to
  `/blog/`, and a post is found from there. The calendar's preview says that 1 page is in doubt, but
  also “0 real pages lost” and “you can exclude this pattern outright”. That would lose the post.
- **An outage can be called a trap.** Sixty posts with one error page's fingerprint, and the status
  `Service Unavailable` or `Not Found`, are a trap that “wasted 98%”. `ECONNRESET`, `404-NotFound` and
  `http_404` count as successes too.
- **Some endless families get “No traps were found”.** I tried 60 fetches each of endless subdomains,
  of `?amp;amp;…page=2`, and of a calendar whose empty days hash differently.
- **“Cap every trap” froze the page for 72 seconds** on 200,000 fetches with 2,000 traps. Each change
  to a typed pattern then took 2 seconds.

It doesn't name these.

- **A double click on an exclusion's Remove button also removes the next one,** which has moved under
  the pointer. Both are gone from what's saved, and there's no undo.
- **A host in its own alphabet, such as `https://bücher.example/`, gets its lines skipped** as not a
  whole URL. That's reported, but previews then leave the site out of the loss. Its `xn--` form is read.
- **A TSV line is skipped if any cell begins with a stray quote,** as in a title of `"Hello" world`.
  That's reported too.
- **A `time` column of durations wins over a `timestamp` column.** Three fetches an hour apart became
  “3 fetches in 400 ms”, with 2 too soon, on “Thu 1 Jan”. Nothing warns of it, or shows the year.
- **A field named `Status` is ignored in JSON Lines, but read in CSV.** So 60 answers of 503 with one
  fingerprint are a trap in one format, and no content in the other.

## 2027-01-09, a second look, at 5528ac4

I drove the built page in Chromium, where the review above hadn't. I tried encodings, torn lines, 14
kinds of endless address, very long addresses and trails, 100,000 sites, the tables' search and pages,
touch, dark mode, the axis at seven widths, dropped files, and old, damaged and full storage. On 400
random logs, 227 of them entered through a circle, the previews, pages in doubt, bursts, dry hours and
the curve's count “if excluded” agreed with a model written from README.md. For 625 families of odd
addresses, the regular expression matched as many fetches as the preview. I didn't retry the bugs above.

### Bugs, worst first

**1. In a log that isn't UTF-8, different addresses become one page, with no warning.** Save this as
Windows-1251, as by `iconv -f utf-8 -t cp1251`, and preview `a.example/tags`:

    time,url,referrer,fingerprint
    1791190800,https://a.example/,,f
    1791190805,https://a.example/дом,https://a.example/,g1
    1791190810,https://a.example/tags,https://a.example/,f
    1791190815,https://a.example/кот,https://a.example/tags,g2

- Right: 2 fetches, 1 stranded page and 1 real page lost, as it says of the same log in UTF-8. Or else
  a message that the file or those lines can't be read. SPEC.md says that a preview is exact, and
  neither README.md nor the help asks for UTF-8.
- Seen: 1 fetch, 0 stranded, 0 real pages lost, and “you can exclude this pattern outright”. Both words
  are shown as `/%EF%BF%BD%EF%BF%BD%EF%BF%BD`. Likewise, in Latin-1, a trap at `/journée/{n}` previews
  60 fetches saved, but its regular expression has `�` for `é`, so the crawler wouldn't block it.

**2. One torn line near the top gets a whole log refused, if the addresses after it have semicolons.**

    time,url,referrer,fingerprint
    1791190800,https://a.example/,,f
    17911908
    1791190810,https://a.example/git?p=x;a=log;h=1,https://a.example/git?p=x;a=log;h=0,g1
    1791190815,https://a.example/git?p=x;a=log;h=2,https://a.example/git?p=x;a=log;h=1,g2
    1791190820,https://a.example/git?p=x;a=log;h=3,https://a.example/git?p=x;a=log;h=2,g3

- Right: 4 fetches, with line 3 skipped and reported, as README.md says. That's what happens with `&`
  for each `;`. Without line 3, it opens too.
- Seen: it isn't opened, and the reason is false: “Its first line doesn't name a “time” column.” The
  same happened with an unclosed quote for the torn line, and in TSV with addresses like
  `/tags/a,b,c,d,e1`.

**3. Searching the families for a verdict finds nothing, unless it's “Trap”.** In the sample, type
`Finding pages` or `No content` in “Search the families”.

- Right: the nine families that are marked “Finding pages”, or solarpi.example's `/readings/{n}`, just
  as `trap` finds the four traps.
- Seen: “No results”. They're found by `fruitful` and `failing`, which the page never shows.

**4. The chart can go on panning after the mouse button is let go.** Open a log of 300 sites, and zoom
in. Start dragging a lane, scroll it well out of view with the wheel, and let go over the sidebar.

- Right: the drag ends, as it does if the lanes weren't scrolled.
- Seen: just moving the pointer over the chart pans it, until the next click there.

### For the owner to decide

README.md warns in general of the first two, and names the next two.

- **More endless families get “No traps were found”.** I tried 300 fetches with one fingerprint each of
  `/s/<UUID>/p/<UUID>`, of `/<random word>/<random word>`, and of tags that combine, as in `/tag/a/c/d`.
  Nearly every address became a family of its own.
- **A calendar is hidden by seven folders of its size.** With 100 empty pages at `/cal/{n}`, and 100
  real ones at each of `/notes/{n}`, `/posts/{n}` and five more, there's just `/*/{n}`, “Finding pages”.
- **A bare `%` in a path gives an exclusion that blocks nothing.** A trap at `/50%-off/{n}` previews 60
  fetches saved, but its regular expression only takes `%25`. Typed as the log has it, the pattern
  previews 0.
- **Of two files dropped together, the second is ignored with no message.** Someone with a log for each
  worker would take one worker's gaps and routes for the whole crawl's.

It doesn't name these.

- **Of a family that has dried up, the page says “it went on bringing new pages”.** Of 1,000 addresses,
  the first 560 are real and the last 440 are all alike. By the rule it's no trap yet, but it's marked
  “Finding pages”, with 0 new pages in its last quarter.
- **`status` hides `status_code`.** Sixty error pages with `done` in one and `503` in the other are a
  trap that “wasted 98%”. In JSON Lines, a status of `{"code":200,"error":null}` is a failure.
- **A bare `NaN` in JSON Lines gets its line skipped,** though README.md lists it as a blank and Python
  writes it so. That's reported, but it drops a seed whose referrer is `NaN`.
- **A log that starts inside a trap names a false way in.** Its trail goes from `/cal/499` to
  `/cal/500`, and calls that “the first link into the family”. A log that was split can start so.
- **A short window squeezes out the lanes.** With a worker picked, they're 50 pixels tall at 1024 × 500
  and 20 at 960 × 470, and the page doesn't scroll.
