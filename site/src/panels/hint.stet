// The line of advice. It's there even while it's empty, so that a screen reader hears it change.
import ../hints { Hint }

pub view HintLine(hint: Hint?) {
  <div class="hint" role="status">
    if hint is some(shown) { <p class.urgent={shown.is_urgent}>{shown.text}</p> }
  </div>
}
