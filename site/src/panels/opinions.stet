// The ox's urges side by side, so that the player can see which one is about to win.
import ../rules/mind { Pull, Side, Urge, Wish }

table label(urge: Urge, side: Side) -> Str {
  :shore  | _     => "Get across"
  :reeds  | _     => "Eat reeds"
  :eddy   | _     => "Avoid eddy"
  :veer   | :left => "Veer left"
  :veer   | _     => "Veer right"
  :steady | _     => "Go straight"
  :dash   | _     => "Dash"
  :chase  | _     => "Chase peach"
}

fn describe(pull: Pull) -> Str {
  is_spent_nudge = pull.strength == 0 and pull.wish.urge is :veer | :steady | :dash
  if is_spent_nudge { "Heed the rat" } else { label(pull.wish.urge, pull.wish.side) }
}

pub view Opinions(pulls: [Pull], gaze: Wish) {
  <section class="paper opinions">
    <h2>"The ox wants to…"</h2>
    <ul>
      for i, pull in pulls key i {
        <li class="urge-{pull.wish.urge.name}" class.strongest={pull.wish.urge == gaze.urge}>
          <span class="name">{describe(pull)}</span>
          <span class="gauge"><span style.width="{pull.strength}%"></span></span>
        </li>
      }
    </ul>
  </section>
}
