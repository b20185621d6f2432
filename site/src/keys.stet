// The whole game can be played from the keyboard.
import widgets/shortcuts { Command }
import ./game
import ./hand
import ./help
import ./pencil
import ./projector
import ./studio

pub type Deed = next | previous | fold | snip | undo | redo | hint | cancel

pub const commands: List<Command<Deed>> = [
  Command { id: Deed.next, label: "Aim along the next line", keys: "right" },
  Command { id: Deed.previous, label: "Aim along the previous line", keys: "left" },
  Command { id: Deed.fold, label: "Go back to folding", keys: "f" },
  Command { id: Deed.snip, label: "Pick up the scissors", keys: "s" },
  Command { id: Deed.undo, label: "Undo a fold", keys: "mod+z" },
  Command { id: Deed.redo, label: "Redo a fold", keys: "mod+shift+z" },
  Command { id: Deed.hint, label: "Ask for a hint", keys: "h" },
  Command { id: Deed.cancel, label: "Let go, or skip ahead", keys: "escape" },
]

pub type DrawingDeed = step(Int, Int) | nudge(Int, Int) | next | remove | undo | redo | cancel

pub const drawing_commands: List<Command<DrawingDeed>> = [
  Command { id: DrawingDeed.step(-1, 0), label: "Point to the left", keys: "left" },
  Command { id: DrawingDeed.step(1, 0), label: "Point to the right", keys: "right" },
  Command { id: DrawingDeed.step(0, -1), label: "Point higher", keys: "up" },
  Command { id: DrawingDeed.step(0, 1), label: "Point lower", keys: "down" },
  Command { id: DrawingDeed.next, label: "Point at the next corner", keys: "n" },
  Command { id: DrawingDeed.nudge(-1, 0), label: "Move that corner left", keys: "shift+left" },
  Command { id: DrawingDeed.nudge(1, 0), label: "Move it right", keys: "shift+right" },
  Command { id: DrawingDeed.nudge(0, -1), label: "Move it up", keys: "shift+up" },
  Command { id: DrawingDeed.nudge(0, 1), label: "Move it down", keys: "shift+down" },
  Command { id: DrawingDeed.remove, label: "Remove it", keys: "delete" },
  Command { id: DrawingDeed.remove, label: "Remove it", keys: "backspace" },
  Command { id: DrawingDeed.undo, label: "Undo a change", keys: "mod+z" },
  Command { id: DrawingDeed.redo, label: "Redo a change", keys: "mod+shift+z" },
  Command { id: DrawingDeed.cancel, label: "Let go", keys: "escape" },
]

var listener = shortcuts.Listener()

pub fn press(event: KeyEvent) {
  if studio.is_open { press_while_drawing(event) } else { press_while_folding(event) }
}

fn press_while_drawing(event: KeyEvent) {
  deed = @listener.press(event, drawing_commands) else return
  match deed {
    :step(across, down) => pencil.step(across, down)
    :nudge(across, down) => pencil.nudge_selected(across, down)
    :next => pencil.select_next()
    :remove => pencil.remove_selected()
    :undo => studio.undo_edit()
    :redo => studio.redo_edit()
    :cancel => studio.settle()
  }
}

fn press_while_folding(event: KeyEvent) {
  deed = @listener.press(event, commands) else return
  match deed {
    :next => hand.step(1)
    :previous => hand.step(-1)
    :fold => game.pick_up(:fold)
    :snip => game.pick_up(:snip)
    :undo => game.undo_fold()
    :redo => game.redo_fold()
    :hint => help.hint()
    :cancel => {
      hand.let_go()
      projector.stop()
    }
  }
}
