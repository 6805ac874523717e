// The exclusions that have been chosen, what they do together, and a place to write another.
import icons { Icon }
import extra/code_view
import ../state/exclusions
import ./parts { Shape }
import ./preview { Figures, Preview }
import ./real_pages { RealPages }

pub view ExclusionList() {
  if exclusions.chosen.is_empty() {
    <p class="lead">
      "Nothing is excluded yet. Pick a family and add it, or try a pattern of your own here."
    </p>
  } else {
    <Chosen/>
  }
  <section>
    <h3>"Try a pattern"</h3>
    <Preview draft={exclusions.own_draft} on.edit={exclusions.set_own_draft(value)}/>
  </section>
}

view Chosen() {
  <section class="together">
    <ul class="chosen" aria-label="Your exclusions" tabindex="-1">
      for at, pattern in exclusions.chosen key at {
        <li>
          <Shape text={pattern.text}/>
          <button
            class="ghost icon small"
            aria-label="Remove {pattern.text}"
            on.click={exclusions.remove(pattern.text)}
          >
            <Icon name={icons.x}/>
          </button>
        </li>
      }
    </ul>
    <Figures loss={exclusions.total}/>
    <RealPages loss={exclusions.total}/>
    <code_view.Code
      text={exclusions.as_regexes.trim()}
      title="As regular expressions"
      line_numbers={false}
    />
    <small>"Match them against whole addresses, as your log has them."</small>
    <button on.click={exclusions.download()}>
      <Icon name={icons.download}/>"Download for your crawler"
    </button>
  </section>
}
