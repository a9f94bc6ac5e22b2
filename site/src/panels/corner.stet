// The buttons in the top corner, for the pause and the sound.
import icons { Icon }
import ../game
import ../sound
import ./button { Button }

pub view Corner() {
  <div class="corner">
    if game.phase is :racing | :paused {
      <Button class="paper icon" aria-label="Pause" is_instant={true} on.press={game.pause()}>
        <Icon name={icons.pause}/>
      </Button>
    }
    if game.phase != :finished {
      <Button
        class="paper icon"
        aria-label={if sound.is_on { "Mute" } else { "Unmute" }}
        is_instant={true}
        on.press={sound.toggle()}
      >
        <Icon name={if sound.is_on { icons.volume_2 } else { icons.volume_x }}/>
      </Button>
    }
  </div>
}
