// The buttons, laid out like the arrow keys. Each shows how fresh its trick is.
import widgets/shortcuts { KeyCaps }
import ../game
import ../keys { control_for }
import ../rules/tricks { Trick }
import ./button { Button }

pub view Pad() {
  live leap = game.race.possible_leap()

  <section class="pad" aria-label="Tricks">
    for trick in Trick.all { <TrickButton trick={trick}/> }
    <Button
      class="paper leap"
      class.ready={@leap?.reaches_shore() else false}
      aria-label="Leap"
      is_instant={true}
      disabled={@leap is none}
      on.press={game.leap()}
    >
      <KeyCaps keys="space"/>
      <strong>"Leap"</strong>
    </Button>
  </section>
}

view TrickButton(trick: Trick) {
  live control = control_for(trick)
  live power = game.race.ox.tricks.power(trick)
  live is_worn_out = game.race.ox.is_tired_of(trick)
  live peaches: Int? = if trick == :peach { game.race.peaches.carried() } else { none }

  <Button
    class="paper for-{trick.name}"
    class.worn={@is_worn_out}
    aria-label={@control.label}
    aria-describedby="effect-{trick.name}"
    is_instant={true}
    disabled={@peaches == 0}
    on.press={game.send_rat(trick)}
  >
    <span class="name"><KeyCaps keys={@control.keys[0]}/><strong>{@control.label}</strong></span>
    <small id="effect-{trick.name}">
      if @peaches is some(count) { <b class="count">"{count}"</b>" " }
      if @is_worn_out { "rest it" } else { {@control.effect} }
    </small>
    <span class="gauge"><span style.width="{@power}%"></span></span>
  </Button>
}
