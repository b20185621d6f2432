// The whole game can be played from the keyboard.
import widgets/shortcuts { Command }
import ./game
import ./hand
import ./helper
import ./projector
import ./studio

pub type Deed = next | previous | fold | snip | undo | redo | hint | cancel

pub const commands: List<Command<Deed>> = [
  Command { id: Deed.next, label: "Aim along the next line", keys: "right" },
  Command { id: Deed.previous, label: "Aim along the previous line", keys: "left" },
  Command { id: Deed.fold, label: "Go back to folding", keys: "f" },
  Command { id: Deed.snip, label: "Pick up the scissors", keys: "s" },
  Command { id: Deed.undo, label: "Undo a fold", keys: "mod+z" },
  Command { id: Deed.redo, label: "Redo a fold", keys: "mod+shift+z" },
  Command { id: Deed.hint, label: "Ask for a hint", keys: "h" },
  Command { id: Deed.cancel, label: "Let go, or skip ahead", keys: "escape" },
]

var listener = shortcuts.Listener()

pub fn press(event: KeyEvent) {
  if studio.is_open { return }
  deed = @listener.press(event, commands) else return
  match deed {
    :next => hand.step(1)
    :previous => hand.step(-1)
    :fold => game.pick_up(:fold)
    :snip => game.pick_up(:snip)
    :undo => game.undo_fold()
    :redo => game.redo_fold()
    :hint => helper.hint()
    :cancel => {
      hand.let_go()
      projector.stop()
    }
  }
}
