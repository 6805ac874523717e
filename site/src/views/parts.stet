// Small pieces that several panels draw.
import ../rules/pattern
import ../rules/verdict { Verdict }

// A shape or a pattern, in which the wildcards stand out.
pub view Highlighted(text: Str) {
  <code class="shape">
    for index, run in pattern.runs_of(text) key index {
      if run.is_wild { <mark>{run.text}</mark> } else { {run.text} }
    }
  </code>
}

pub view VerdictBadge(verdict: Verdict) {
  <span class="verdict" class.trapped={verdict == :trap} class.found={verdict == :fruitful}>
    {verdict.label}
  </span>
}
