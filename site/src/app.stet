// Rat on the Ox: a race across the zodiac river.
import ./art/scene { Scene }
import ./game

view Page() {
  <main class="game light at-{game.race.crossing.name}">
    <Scene race={game.race}/>
    if game.phase == :waiting {
      <button class="primary" autofocus on.click={game.start()}>"Start the race"</button>
    }
  </main>
}
