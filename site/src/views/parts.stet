// Small pieces that several panels draw.
import ../rules/verdict { Verdict }

// A shape or a pattern, in which the wildcards stand out.
pub view Shape(text: Str) {
  <code class="shape">
    for index, (piece, is_wild) in pieces_of(text) key index {
      if is_wild { <mark>{piece}</mark> } else { {piece} }
    }
  </code>
}

fn pieces_of(text: Str) -> List<(Text, Bool)> {
  var pieces = List<(Text, Bool)>()
  for index, between_numbers in text.split_text(`{n}`).list() {
    if index > 0 { pieces.push((`{n}`, true)) }
    for run in between_numbers.bytes.chunks_by(byte => byte == '*') {
      pieces.push((run.utf8_lossy(), run[0] == '*'))
    }
  }

  pieces
}

pub view VerdictBadge(verdict: Verdict) {
  <span class="verdict" class.trapped={verdict == :trap} class.found={verdict == :fruitful}>
    {verdict.label}
  </span>
}
