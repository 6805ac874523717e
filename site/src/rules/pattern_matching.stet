// Which pages a pattern matches. Only a page's address counts.
part of pattern

// What a pattern means: it's for the page's site, and its pieces spell out the whole path.
pub spec fn Pattern.describes(self, page: Page) -> Bool {
  (@site is none or @site == page.site) and spells(@pieces, page.path.bytes, page.path.size)
}

// Whether the path up to `end` can be cut into runs, one for each piece.
spec fn spells(pieces: [Piece], path: [u8], end: Int) -> Bool {
  last = pieces.last() else return end == 0
  end <= path.size and any start in 0..=end {
    spells(pieces[..pieces.size - 1], path, start) and stands_for(last, path, start, end)
  }
}

// This has its own words for the wildcards, so that a slip in their table can't change it too.
spec fn stands_for(piece: Piece, path: [u8], start: Int, end: Int) -> Bool {
  0 <= start <= end <= path.size and match piece {
    :exact(text) => path[start..end] == text.bytes
    :wild(:number) => start < end and every at in start..end { '0' <= path[at] <= '9' }
    :wild(:name) => start < end and every at in start..end { path[at] != '/' and path[at] != '?' }
    :wild(:value) => every at in start..end { path[at] != '&' }
    :wild(:anything) => true
  }
}

spec fn ascends(positions: [Int], limit: Int) -> Bool {
  every later in 0..positions.size {
    0 <= positions[later] <= limit
      and every earlier in 0..later { positions[earlier] < positions[later] }
  }
}

// This follows every way to match at once, so no pattern can make it backtrack for long.
pub fn Pattern.matches(self, page: Page) -> Bool {
  claim result == @describes(page)

  if @site is some(site) and site != page.site { return false }
  path = page.path.bytes
  var ends: List<Int> = [0]
  for done, piece in @pieces {
    invariant every end in 0..=path.size { ends.has(end) == spells(@pieces[..done], path, end) }

    ends = match piece {
      :exact(text) => text_ends(text, path, ends)
      :wild(wildcard) => wildcard.ends(path, ends)
    }
  }

  ends.last() == path.size
}

// Every position where the text ends, if it begins at one of `starts`.
fn text_ends(text: Text, path: [u8], starts: [Int]) -> List<Int> {
  proved require ascends(starts, path.size)
  claim ascends(result, path.size)
  claim every end in 0..=path.size {
    result.has(end) == any start in starts { stands_for(:exact(text), path, start, end) }
  }

  starts.filter(at => path[at..].starts_with(text)).map(at => at + text.size)
}

// Every position where the wildcard can end, if it begins at one of `starts`.
fn Wildcard.ends(self, path: [u8], starts: [Int]) -> List<Int> {
  proved require ascends(starts, path.size)
  claim ascends(result, path.size)
  claim every end in 0..=path.size {
    result.has(end) == any start in starts { stands_for(:wild(self), path, start, end) }
  }

  var ends = List<Int>()
  for done, start in starts {
    invariant every end in 0..=path.size {
      ends.has(end) == any it in starts[..done] { stands_for(:wild(self), path, it, end) }
    }

    if @may_be_empty and (ends.last() else -1) < start { ends.push(start) }

    // An earlier start has already covered the run as far as the last end.
    var at = max(start, ends.last() else 0)
    while at < path.size and @takes(path[at]) {
      invariant ascends(ends, at) and start <= at <= path.size
      invariant every it in start..at { @takes(path[it]) }
      invariant every end in 0..=path.size {
        ends.has(end)
          == ((any it in starts[..done] { stands_for(:wild(self), path, it, end) })
            or (end <= at and stands_for(:wild(self), path, start, end)))
      }

      at += 1
      ends.push(at)
    }
  }

  ends
}
