// Rat on the Ox: a race across the zodiac river.
import icons { Icon }
import ./art/scene { Scene }
import ./game
import ./hints { hint_for }
import ./keys
import ./panels/button { Button }
import ./panels/opinions { Opinions }
import ./panels/pad { Pad }
import ./panels/pause { Paused }
import ./panels/results { Results }
import ./panels/standings { Standings }
import ./panels/welcome { Welcome }
import ./sound

fn press(event: KeyEvent) {
  if game.phase != :racing { return }
  order = keys.order_for(event) else return

  // A key that's held down would wear its trick out at once.
  if event.repeat { return }
  match order {
    :send(trick) => game.send_rat(trick)
    :leap => game.leap()
    :pause => game.pause()
  }
}

view Page() {
  <main
    class="game light at-{game.race.crossing.name}"
    class.racing={game.phase == :racing}
    class.paused={game.phase == :paused}
    on.keydown={press(event)}
  >
    <Scene race={game.race} news={game.news} on.touch={game.send_rat(value)}/>
    if game.phase == :waiting {
      <Welcome/>
    } else if game.phase == :finished and game.calendar is some(calendar) {
      <Results calendar={calendar} tally={game.race.peaches.tally()}>
        <Button class="primary" on.press={game.race_again()}>"Race again"</Button>
        <Button on.press={game.line_up(game.race.crossing)}>"Choose a crossing"</Button>
      </Results>
    } else {
      <Standings race={game.race}/>
      if not game.race.is_ashore(:rat) { <Dashboard/> }
    }
    <Corner/>
    if game.phase == :paused { <Paused/> }
  </main>
}

view Corner() {
  <div class="corner">
    if game.phase is :racing | :paused {
      <Button class="paper icon" aria-label="Pause" is_instant={true} on.press={game.pause()}>
        <Icon name={icons.pause}/>
      </Button>
    }
    if game.phase != :finished {
      <Button
        class="paper icon"
        aria-label={if sound.is_on { "Mute" } else { "Unmute" }}
        is_instant={true}
        on.press={sound.toggle()}
      >
        <Icon name={if sound.is_on { icons.volume_2 } else { icons.volume_x }}/>
      </Button>
    }
  </div>
}

view Dashboard() {
  <div class="dashboard">
    <Opinions pulls={game.race.ox.pulls(game.race.river)} gaze={game.race.ox.mind.gaze}/>
    <div class="hint" role="status">
      if hint_for(game.race, game.news) is some(hint) {
        <p class.urgent={hint.is_urgent}>{hint.text}</p>
      }
    </div>
    <Pad/>
  </div>
}
