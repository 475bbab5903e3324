// The keyboard's shortcuts.
import widgets/shortcuts { Command }
import ./state/drawing

pub type Action = undo | redo | earlier | later | rub_out | deselect

const general: List<Command<Action>> = [
  Command { id: Action.undo, label: "Undo", keys: "mod+z" },
  Command { id: Action.redo, label: "Redo", keys: "mod+shift+z" },
]

const for_a_train: List<Command<Action>> = [
  Command { id: Action.earlier, label: "Move the train a minute earlier", keys: "left" },
  Command { id: Action.later, label: "Move the train a minute later", keys: "right" },
  Command { id: Action.rub_out, label: "Rub the train out", keys: "delete" },
  Command { id: Action.deselect, label: "Let go of the train", keys: "escape" },
]

pub const listed = general + for_a_train

// A Mac's delete key is Backspace.
const backspace = Command { id: Action.rub_out, label: "Rub the train out", keys: "backspace" }

pub live available = if drawing.selected is none { general } else { listed + [backspace] }

pub fn run(chosen: Action) {
  match chosen {
    :undo => drawing.undo()
    :redo => drawing.redo()
    :earlier => drawing.shift(:whole, -1)
    :later => drawing.shift(:whole, 1)
    :rub_out => drawing.rub_out()
    :deselect => drawing.select(none)
  }
}
