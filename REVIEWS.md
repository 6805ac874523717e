# Reviews

## 2027-01-09, at 85339ac

I built the page and drove it in Chromium 156. I tried odd times, hosts, escapes, statuses and quotes
in CSV, TSV and JSON Lines, a file cut short, the same log twice, replacing a cap, two tabs, a reload,
double clicks, a phone's width, and 1,500 random clicks and keys. I timed nine awkward logs of up to
200,000 fetches, and opened several of nearly 150 MB. On 208 random logs with no circles, the legend,
each worker's lanes, previews, safe caps and totals all agreed with a model written from README.md.

### Bugs, worst first

**1. A new cap doesn't replace the old one if the pattern's escapes are spelled another way.**

    time,url,referrer,fingerprint
    1791190800,https://a.example/,,f
    1791190805,https://a.example/café/1,https://a.example/,g1
    1791190810,https://a.example/café/2,https://a.example/,g2
    1791190815,https://a.example/café/3,https://a.example/,g3
    1791190820,https://a.example/café/4,https://a.example/,g4

In Exclusions, add `a.example/café/{n}` outright. Then open that family, which the page spells
`a.example/caf%C3%A9/{n}`, and add it with a cap of 4.

- Right: one exclusion with a cap of 4, a safe cap of 4, and no real page lost. README.md says that
  `é` and `%C3%A9` are the same everywhere, and that a pattern is chosen once and a new cap replaces
  the old.
- Seen: the preview says 0 real pages lost, with a safe cap of 0, “on top of 1 other exclusion”. Both
  are then listed, and the total still loses all 4 real pages. The same regular expression is in
  exclusions.txt and in caps.tsv, so the crawler would block the pages that the cap was meant to keep.

**2. In JSON Lines, a `null` fingerprint or referrer is filled in from another field.** Here `hash` is
the crawler's hash of the address:

    {"time":1791190800,"url":"https://a.example/","referrer":null,"fingerprint":null,"hash":"9f2c"}

- Right: no content. README.md says that `null` is a blank, and that a blank fingerprint means no
  content. The page agrees if it's `""`, or if the same fields are given as CSV.
- Seen: 1 new page, with no warning. Sixty such fetches give “60 new pages” and no dry hour, where the
  CSV gives 0 and 1. Likewise, a seed with `"referrer":null,"via":"seed"` is skipped for having a bad
  referrer, though it's read as a seed with `"referrer":""` or as CSV.

**3. Opening a large log while another is being previewed crashes the tab.** This writes 149.9 MB:

    name = lambda n: chr(97 + n % 26) + (name(n // 26) if n >= 26 else "")
    print("time,url,referrer,fingerprint,worker")
    for n in range(2_437_264):
        path = ["", "about", "now", "links", "blog/"][n % 5]
        referrer = f"https://{name(n // 5 if n % 5 else n // 50)}.org/" if n else ""
        mark = n * 2654435761 % 2**32
        print(f"{1791190800 + n // 4},https://{name(n // 5)}.org/{path},{referrer},{mark:x},{n % 8}")

Open it, click the first family, and open the file again.

- Right: it opens, as it did the first time, or is refused with a message. It's within the limit, and
  the page tells people to split a longer log, so they'll open such parts one after another.
- Seen: the tab crashed after about 90 seconds, in three tries of three, with a heap limit of 4.4 GB.
  It's near the edge: with no family open it got through, and so did four other logs of 139 to 150 MB.

**4. A failure is read as a success if its one word begins with “http” and a 2xx number follows.** Give
a fetch a fingerprint, and the status `httpx.ReadTimeout 200 ms`.

- Right: no content, by README.md's second rule for a status. It doesn't begin with a number, and it
  contains `timeout`.
- Seen: a new page.

### For the owner to decide

README.md names these gaps. I tried each, and it could hurt.

- **Advice is given despite doubt.** A calendar's day links to `b.example/blog`, which redirects to
  `/blog/`, and a post is found from there. The calendar's preview says that 1 page is in doubt, but
  also “0 real pages lost” and “you can exclude this pattern outright”. That would lose the post.
- **An outage can be called a trap.** Sixty posts with one error page's fingerprint, and the status
  `Service Unavailable` or `Not Found`, are a trap that “wasted 98%”. `ECONNRESET`, `404-NotFound` and
  `http_404` count as successes too.
- **Some endless families get “No traps were found”.** I tried 60 fetches each of endless subdomains,
  of `?amp;amp;…page=2`, and of a calendar whose empty days hash differently.
- **“Cap every trap” froze the page for 72 seconds** on 200,000 fetches with 2,000 traps. Each change
  to a typed pattern then took 2 seconds.

It doesn't name these.

- **A double click on an exclusion's Remove button also removes the next one,** which has moved under
  the pointer. Both are gone from what's saved, and there's no undo.
- **A host in its own alphabet, such as `https://bücher.example/`, gets its lines skipped** as not a
  whole URL. That's reported, but previews then leave the site out of the loss. Its `xn--` form is read.
- **A TSV line is skipped if any cell begins with a stray quote,** as in a title of `"Hello" world`.
  That's reported too.
- **A `time` column of durations wins over a `timestamp` column.** Three fetches an hour apart became
  “3 fetches in 400 ms”, with 2 too soon, on “Thu 1 Jan”. Nothing warns of it, or shows the year.
- **A field named `Status` is ignored in JSON Lines, but read in CSV.** So 60 answers of 503 with one
  fingerprint are a trap in one format, and no content in the other.
