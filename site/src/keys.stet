// The keyboard's shortcuts.
import widgets/shortcuts { Command, Listener }
import ./desk
import ./session

pub type Action =
  | left_door
  | right_door
  | shut_doors
  | wake_keeper
  | clear_memory
  | pause
  | lure
  | move_lure(across: Int, down: Int)

pub const commands: List<Command<Action>> = [
  Command { id: Action.left_door, label: "Open or shut the left door", keys: "a" },
  Command { id: Action.shut_doors, label: "Shut both doors", keys: "s" },
  Command { id: Action.right_door, label: "Open or shut the right door", keys: "d" },
  Command { id: Action.wake_keeper, label: "Wake the keeper", keys: "k" },
  Command { id: Action.clear_memory, label: "Clear the memory", keys: "c" },
  Command { id: Action.pause, label: "Pause or go on", keys: "p" },
  Command { id: Action.lure, label: "Light or put out the lure", keys: "l" },
  Command { id: Action.move_lure(-1, 0), label: "Move the lure left", keys: "shift+left" },
  Command { id: Action.move_lure(1, 0), label: "Move the lure right", keys: "shift+right" },
  Command { id: Action.move_lure(0, -1), label: "Move the lure up", keys: "shift+up" },
  Command { id: Action.move_lure(0, 1), label: "Move the lure down", keys: "shift+down" },
]

var listener = Listener()

pub fn press(event: KeyEvent) {
  chosen = @listener.press(event, commands) else return

  // A key that's held down repeats. That steers the lure, but would flap a door open and shut.
  if event.repeat and chosen is not :move_lure(_, _) { return }

  match chosen {
    :left_door => desk.toggle_door(:left)
    :right_door => desk.toggle_door(:right)
    :shut_doors => desk.hand_over(:student(none))
    :wake_keeper => desk.hand_over(:keeper)
    :clear_memory => session.clear_memory()
    :pause => desk.toggle_pause()
    :lure => desk.toggle_lure()
    :move_lure(across, down) => desk.move_lure(across, down)
  }
}
