// What each trick is called, and what the keyboard does.
import widgets/shortcuts { Command, Keys, Listener }
import ./rules/tricks { Trick }

// The first of the keys is the one on the button.
pub data Control { label: Literal, effect: Literal, keys: List<Keys> }

pub table control_for(trick: Trick) -> Control {
  :left_ear  => Control { label: "Left ear", effect: "veer left", keys: ["left", "a"] }
  :right_ear => Control { label: "Right ear", effect: "veer right", keys: ["right", "d"] }
  :horns     => Control { label: "Horns", effect: "go straight", keys: ["down", "s"] }
  :tail      => Control { label: "Tail", effect: "dash", keys: ["up", "w"] }
  :peach     => Control { label: "Peach", effect: "dangle", keys: ["e"] }
}

pub type Order = send(Trick) | leap | pause

// The browser doesn't act on a key that gives an order.
pub fn order_for(event: KeyEvent) -> Order? {
  // No order takes two keys in a row, so the listener has nothing to remember.
  var listener = Listener()
  commands = racing_commands()
  listener.press(event, commands) else listener.press(try by_its_place(event), commands)
}

// The same press on a US keyboard, if it's in a letter's place there and didn't type one of A to Z.
fn by_its_place(event: KeyEvent) -> KeyEvent? {
  if event.key.size == 1 and event.key[0] is 'a'..='z' | 'A'..='Z' { return none }
  letter = try event.code.strip_prefix("Key")
  KeyEvent { ..event, key: letter.lower_ascii() }
}

fn racing_commands() -> List<Command<Order>> {
  var commands: List<Command<Order>> = [
    Command { id: Order.leap, label: "Leap", keys: "space" },
    Command { id: Order.pause, label: "Pause", keys: "escape" },
    Command { id: Order.pause, label: "Pause", keys: "p" },
  ]

  for trick in Trick.all {
    control = control_for(trick)
    for keys in control.keys {
      commands.push(Command { id: Order.send(trick), label: control.label, keys })
    }
  }

  commands
}
