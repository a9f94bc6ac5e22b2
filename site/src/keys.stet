// What each trick is called, and what the keyboard does.
import widgets/shortcuts { Command, Keys }
import ./rules/tricks { Trick }

pub data Control { label: Literal, effect: Literal, arrow: Keys, letter: Keys }

pub table control_for(trick: Trick) -> Control {
  :left_ear  => Control { label: "Left ear", effect: "veer left", arrow: "left", letter: "a" }
  :right_ear => Control { label: "Right ear", effect: "veer right", arrow: "right", letter: "d" }
  :horns     => Control { label: "Horns", effect: "go straight", arrow: "down", letter: "s" }
  :tail      => Control { label: "Tail", effect: "dash", arrow: "up", letter: "w" }
}

pub type Order = send(Trick) | leap | pause

pub fn racing_commands() -> List<Command<Order>> {
  var commands: List<Command<Order>> = [
    Command { id: Order.leap, label: "Leap", keys: "space" },
    Command { id: Order.pause, label: "Pause", keys: "escape" },
    Command { id: Order.pause, label: "Pause", keys: "p" },
  ]

  for trick in Trick.all {
    control = control_for(trick)
    for keys in [control.arrow, control.letter] {
      commands.push(Command { id: Order.send(trick), label: control.label, keys })
    }
  }

  commands
}
