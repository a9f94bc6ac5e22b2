// Rat on the Ox: a race across the zodiac river.
import ./art/scene { Scene }
import ./game
import ./keys
import ./panels/button { Button }
import ./panels/corner { Corner }
import ./panels/dashboard { Dashboard }
import ./panels/pause { Paused }
import ./panels/results { Results }
import ./panels/standings { Standings }
import ./panels/welcome { Welcome }

fn press(event: KeyEvent) {
  if game.phase != :racing { return }
  order = keys.order_for(event) else return

  // A key that's held down would wear its trick out at once.
  if event.repeat { return }
  match order {
    :send(trick) => game.send_rat(trick)
    :leap => game.leap()
    :pause => game.pause()
  }
}

view Page() {
  <main
    class="game light at-{game.race.crossing.name}"
    class.racing={game.phase == :racing}
    class.paused={game.phase == :paused}
    on.keydown={press(event)}
  >
    <Scene race={game.race} news={game.news} on.touch={game.send_rat(value)}/>
    if game.phase == :waiting {
      <Welcome/>
    } else if game.phase == :finished and game.calendar is some(calendar) {
      <Results calendar={calendar} tally={game.race.peaches.tally()}>
        <Button class="primary" on.press={game.race_again()}>"Race again"</Button>
        <Button on.press={game.line_up(game.race.crossing)}>"Choose a crossing"</Button>
      </Results>
    } else {
      <Standings race={game.race}/>
      if not game.race.is_ashore(:rat) { <Dashboard/> }
    }
    <Corner/>
    if game.phase == :paused { <Paused/> }
  </main>
}
