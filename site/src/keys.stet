// Playing by keyboard. Tab chooses an item, and most of these keys act on it.
import widgets/shortcuts { Command }
import ./compass { Heading }
import ./hand
import ./moves
import ./pressing
import ./preview

pub type Action = nudge(Heading) | edge(Heading) | turn(Int) | face_door | undo | let_go

// How far an arrow key moves an item, in millimeters. With Shift it's one.
const stride = 8

pub const commands = [
  Command { id: Action.nudge(compass.leftward), label: "Slide left", keys: "left" },
  Command { id: Action.nudge(compass.rightward), label: "Slide right", keys: "right" },
  Command { id: Action.nudge(compass.backward), label: "Slide back", keys: "up" },
  Command { id: Action.nudge(compass.doorward), label: "Slide forward", keys: "down" },
  Command { id: Action.edge(compass.leftward), label: "Edge left", keys: "shift+left" },
  Command { id: Action.edge(compass.rightward), label: "Edge right", keys: "shift+right" },
  Command { id: Action.edge(compass.backward), label: "Edge back", keys: "shift+up" },
  Command { id: Action.edge(compass.doorward), label: "Edge forward", keys: "shift+down" },
  Command { id: Action.turn(-1), label: "Turn counterclockwise", keys: "q" },
  Command { id: Action.turn(1), label: "Turn clockwise", keys: "e" },
  Command { id: Action.face_door, label: "Face the door", keys: "f" },
  Command { id: Action.let_go, label: "Put back what's held", keys: "escape" },
  Command { id: Action.undo, label: "Undo", keys: "mod+z" },
]

var listener = shortcuts.Listener()

// While nothing is chosen, the arrow keys are left to scroll the page.
live available =
  commands.filter(command => preview.chosen_status is not none or command.id is :face_door | :undo)

pub fn press(event: KeyEvent) {
  // This also stops Enter from clicking a button again as it repeats.
  if not pressing.key_may_go_on(event) { return event.prevent_default() }

  match @listener.press(event, @available) else return {
    :nudge(toward) => hand.nudge(toward, stride)
    :edge(toward) => hand.nudge(toward, 1)
    :turn(clockwise) => hand.turn(clockwise)
    // A key that's held down would go on to turn the labels that its first press hid.
    :face_door => if not event.repeat { moves.face_door() }
    :undo => moves.undo()
    :let_go => if hand.hold is none { hand.choose(none) } else { hand.put_back() }
  }
}
