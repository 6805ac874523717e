// The real pages that an exclusion would cost. A copy that survives on another page is no loss.
import ./crawl { Fetch }
import ./loss { Fate }

// Returns one fetch for each fingerprint that's on a lost page and on no kept page.
pub fn find(fetches: [Fetch], fates: [Fate]) -> List<Size> {
  claim every index in result {
    index < fetches.size and is_gone(fetches, fates, fetches[index])
  }

  claim every fetch in fetches {
    if is_gone(fetches, fates, fetch) { result.any(it => fetches[it].content == fetch.content) }
  }

  claim have_different_content(fetches, result)

  kept = kept_content(fetches, fates)
  var listed = Set<Size>(), found = List<Size>()
  for index, fetch in fetches {
    invariant every it in found { it < index and is_gone(fetches, fates, fetches[it]) }
    invariant every content: Size {
      listed.has(content) == found.any(it => fetches[it].content == content)
    }

    content = fetch.content else continue
    if fates[fetch.page].is_lost() and not kept.has(content) and not listed.has(content) {
      listed.add(content)
      found.push(index)
    }
  }

  found
}

pub spec fn is_gone(fetches: [Fetch], fates: [Fate], fetch: Fetch) -> Bool {
  fetch.content is not none
    and fates.get(fetch.page) is some(:excluded | :stranded)
    and not is_kept(fetches, fates, fetch.content)
}

pub spec fn is_kept(fetches: [Fetch], fates: [Fate], content: Size?) -> Bool {
  fetches.any(fetch => fetch.content == content and fates.get(fetch.page) == :kept)
}

pub spec fn have_different_content(fetches: [Fetch], positions: [Size]) -> Bool {
  every later in 0..positions.size {
    every earlier in 0..later {
      fetches.get(positions[earlier])?.content != fetches.get(positions[later])?.content
    }
  }
}

pub fn kept_content(fetches: [Fetch], fates: [Fate]) -> Set<Size> {
  claim every content: Size { result.has(content) == is_kept(fetches, fates, content) }

  var kept = Set<Size>()
  for fetch in fetches {
    if fetch.content is some(content) and fates[fetch.page] == :kept { kept.add(content) }
  }

  kept
}
