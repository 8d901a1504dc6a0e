// The keyboard's shortcuts. They leave the arrows alone, since those pan the table and move pieces.
import widgets/shortcuts { Command }
import ./editing
import ./game
import ./helping
import ./lift
import ./pieces { Piece }

pub type Action = lay(Piece) | take_back | undo | redo | hint | find_repair | peek | let_go

pub const commands: List<Command<Action>> = [
  Command { id: :lay(:left), label: "Lay a left curve", keys: "l" },
  Command { id: :lay(:right), label: "Lay a right curve", keys: "r" },
  Command { id: :lay(:straight), label: "Lay a straight", keys: "s" },
  Command { id: :lay(:short), label: "Lay a short straight", keys: "h" },
  Command { id: :lay(:up), label: "Lay a ramp up", keys: "u" },
  Command { id: :lay(:down), label: "Lay a ramp down", keys: "d" },
  Command { id: :take_back, label: "Take a piece back", keys: "backspace" },
  Command { id: :let_go, label: "Let go of a picked piece", keys: "escape" },
  Command { id: :undo, label: "Undo", keys: "mod+z" },
  Command { id: :redo, label: "Redo", keys: "mod+shift+z" },
  Command { id: :hint, label: "Get a hint", keys: "g" },
  Command { id: :find_repair, label: "Find a repair", keys: "f" },
  Command { id: :peek, label: "Peek at the lid", keys: "p" },
]

var listener = shortcuts.Listener()

// A lifted piece keeps the keys, in two ways. No shortcut changes the track under it. And help that
// appears leaves it the focus, or the key that's meant to drop it would press the help's button.
fn is_held_back(command: Action) -> Bool {
  lift.is_lifted and command is :lay(_) | :take_back | :undo | :redo
}

pub fn help_may_take_focus() -> Bool { not lift.is_lifted }

pub fn press(event: KeyEvent) {
  command = @listener.press(event, commands) else return
  if is_held_back(command) { return }
  match command {
    :lay(piece) => editing.lay(piece)
    :take_back => editing.take_back()
    :undo => game.undo_change()
    :redo => game.redo_change()
    :hint => helping.get_hint()
    :find_repair => {
      helping.find_repairs()

      // The repair may be showing already, from when a piece was lifted.
      if helping.shown_repair is not none and help_may_take_focus() { Window.focus("mend") }
    }
    :peek => helping.toggle_lid()
    :let_go => editing.move_cursor(:at_end)
  }
}
