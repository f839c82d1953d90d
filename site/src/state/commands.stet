// Keyboard shortcuts.
import widgets/shortcuts { Command }
import ./camera
import ./dragging
import ./drawing
import ./editor

pub type Action = add_box | remove | remove_backward | undo | redo | fit | dismiss | help

pub const all: List<Command<Action>> = [
  Command { id: Action.add_box, label: "Add a box", keys: "n" },
  Command { id: Action.remove, label: "Remove the selected box or wire", keys: "delete" },
  Command { id: Action.remove_backward, label: "The same, on a Mac’s keyboard", keys: "backspace" },
  Command { id: Action.undo, label: "Undo", keys: "mod+z" },
  Command { id: Action.redo, label: "Redo", keys: "mod+shift+z" },
  Command { id: Action.fit, label: "Show the whole diagram", keys: "f" },
  Command { id: Action.dismiss, label: "Cancel a drag, or close the panel", keys: "escape" },
  Command { id: Action.help, label: "Show this help", keys: "?" },
]

pub var is_help_open = false
var listener = shortcuts.Listener()

pub fn show_help(is_open: Bool) { @is_help_open = is_open }

pub fn press(event: KeyEvent) {
  match @listener.press(event, all) else return {
    :add_box => drawing.add_box_in_view()
    :remove | :remove_backward => editor.remove_selected()
    :undo => editor.step_back()
    :redo => editor.step_forward()
    :fit => camera.fit()
    :dismiss => dismiss()
    :help => show_help(true)
  }
}

fn dismiss() {
  if dragging.is_held {
    dragging.cancel()
  } else if editor.selection is not none {
    editor.select(none)
  } else if editor.preview is some(preview) {
    editor.toggle_pick(preview.picked)
  }
}
