// The panels along the bottom of a race: what the ox wants, the hint and the buttons.
import ../game
import ../hints { hint_for }
import ./hint { HintLine }
import ./opinions { Opinions }
import ./pad { Pad }

pub view Dashboard() {
  <div class="dashboard">
    <Opinions pulls={game.race.ox.pulls(game.race.river)} gaze={game.race.ox.mind.gaze}/>
    <HintLine hint={hint_for(game.race, game.news)}/>
    <Pad/>
  </div>
}
