// The first screen: the tale, how to play, and a choice of crossing.
import icons { Icon }
import ../art/fruit { PeachPicture }
import ../game
import ../rules/river { Crossing }
import ../words { ordinal, seconds }
import ./button { Button }

pub view Welcome() {
  <section class="paper welcome">
    <hgroup>
      <h1>"Rat on the Ox"</h1>
      <p>
        "The years will be named in the order that the animals cross the river. You can barely swim, so you've hitched a ride. He has opinions."
      </p>
    </hgroup>
    <HowToPlay/>
    <div class="choices">
      for crossing in Crossing.all { <Choice crossing={crossing}/> }
      <Button class="primary" autofocus on.press={game.start()}>"Start the race"</Button>
    </div>
  </section>
}

view Choice(crossing: Crossing) {
  <Button
    class="choice at-{crossing.name}"
    aria-pressed={crossing == game.race.crossing}
    on.press={game.line_up(crossing)}
  >
    <strong>{crossing.title}</strong>
    <small>
      if game.best(crossing) is some(best) {
        "Best: {ordinal(best.place)} in {seconds(best.ms)}"
      } else {
        {crossing.blurb}
      }
    </small>
  </Button>
}

pub view HowToPlay() {
  <ul>
    <Tip icon={icons.rat} lead="Ears steer, the tail dashes, the horns steady.">
      "Use the arrow keys, or touch the ox."
    </Tip>
    <Tip icon={icons.eye} lead="Watch his eyes.">
      "He loves reeds, hates eddies, and ignores a trick that you overuse."
    </Tip>
    <li>
      <PeachPicture/>
      <span>
        <strong>"Pick peaches from an ear. "</strong>
        "You can carry two. Press E or Peach to dangle one, and he'll chase it."
      </span>
    </li>
    <Tip icon={icons.waves} lead="Waves wash his ears and tail.">
      "Shelter on the horns, or lose your peaches."
    </Tip>
    <Tip icon={icons.flag} lead="You get one leap.">"Take it when the ring reaches the sand."</Tip>
  </ul>
}

view Tip(icon: icons.Drawing, lead: Str, children: view()) {
  <li><Icon class="symbol" name={icon}/><span><strong>"{lead} "</strong>children()</span></li>
}
