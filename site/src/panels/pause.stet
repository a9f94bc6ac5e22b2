// The dialog that holds the race, with a reminder of how to play.
import widgets/dialog
import ../game
import ./button { Button }
import ./welcome { HowToPlay }

pub view Paused() {
  // The Escape that opened the dialog may still be down, and mustn't close it again.
  <dialog.Dialog
    class="paper"
    aria-label="Paused"
    on.close={game.start()}
    on.keydown.escape={if event.repeat { event.prevent_default() }}
  >
    <div class="stack">
      <h2>"The river can wait"</h2>
      <HowToPlay/>
      <div class="row">
        <Button class="primary" autofocus on.press={game.start()}>"Swim on"</Button>
        <Button on.press={game.line_up(game.race.crossing)}>"Start over"</Button>
      </div>
    </div>
  </dialog.Dialog>
}
