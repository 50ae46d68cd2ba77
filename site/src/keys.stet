// The keyboard's controls.
import page
import widgets/shortcuts { Command }
import ./game
import ./hand
import ./marker { Kind }

pub type Control = nudge(across: Int, along: Int) | toss | pick(Kind)

pub const commands: List<Command<Control>> = [
  Command { id: :nudge(-1, 0), label: "Aim left", keys: "left" },
  Command { id: :nudge(1, 0), label: "Aim right", keys: "right" },
  Command { id: :nudge(0, 1), label: "Aim farther", keys: "up" },
  Command { id: :nudge(0, -1), label: "Aim nearer", keys: "down" },
  Command { id: :toss, label: "Toss", keys: "space" },
  Command { id: :pick(:beanbag), label: "Beanbag", keys: "1" },
  Command { id: :pick(:stone), label: "Stone", keys: "2" },
  Command { id: :pick(:cap), label: "Bottle cap", keys: "3" },
]

var listener = shortcuts.Listener()

pub fn press(event: KeyEvent) {
  if game.run.is_over() { return }

  // Space belongs to a button that has the focus.
  if event.key == " " and page.exists("button:focus") { return }
  control = @listener.press(event, commands) else return
  Window.focus("scene")
  match control {
    :nudge(across, along) => hand.nudge(across, along)
    :toss => if not event.repeat { hand.toss() }
    :pick(kind) => hand.pick(kind)
  }
}
