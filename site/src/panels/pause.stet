// The dialog that holds the race, with a reminder of how to play.
import widgets/dialog
import ../game
import ./welcome { HowToPlay }

pub view Paused() {
  // The Escape that opened the dialog may still be down, and mustn't close it again.
  <dialog.Dialog
    class="paper"
    aria-label="Paused"
    on.close={game.start()}
    on.keydown.escape={if event.repeat { event.prevent_default() }}
  >
    <div class="stack">
      <h2>"The river can wait"</h2>
      <HowToPlay/>
      <div class="row">
        <button class="primary" autofocus on.click={game.start()}>"Swim on"</button>
        <button on.click={game.line_up(game.race.crossing)}>"Start over"</button>
      </div>
    </div>
  </dialog.Dialog>
}
