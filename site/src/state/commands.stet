// Keyboard shortcuts.
import page
import widgets/shortcuts { Command }
import ./camera
import ./drawing
import ./editor
import ./presses

pub type Action = add_box | remove | remove_backward | undo | redo | fit | dismiss | help

pub const all: List<Command<Action>> = [
  Command { id: Action.add_box, label: "Add a box", keys: "n" },
  Command {
    id: Action.remove,
    label: "Remove the selected box or wire that you’re on",
    keys: "delete",
  },
  Command { id: Action.remove_backward, label: "The same, on a Mac’s keyboard", keys: "backspace" },
  Command { id: Action.undo, label: "Undo", keys: "mod+z" },
  Command { id: Action.redo, label: "Redo", keys: "mod+shift+z" },
  Command { id: Action.fit, label: "Show the whole diagram", keys: "f" },
  Command { id: Action.dismiss, label: "Cancel a drag, or close the panel", keys: "escape" },
  Command { id: Action.help, label: "Show this help", keys: "?" },
]

pub var is_help_open = false
var listener = shortcuts.Listener()

pub fn show_help(is_open: Bool) { @is_help_open = is_open }

pub fn press(event: KeyEvent) {
  match @listener.press(event, all) else return {
    :add_box => drawing.add_box_in_view()
    :remove | :remove_backward => if is_aimed_at_selection() { editor.remove_selected() }
    :undo => editor.step_back()
    :redo => editor.step_forward()
    :fit => camera.fit()
    :dismiss => dismiss()
    :help => show_help(true)
  }
}

// The paper can't take the focus, so pressing it leaves that on nothing, or on the page as a whole.
fn is_aimed_at_selection() -> Bool {
  selected = editor.selection else return false
  page.exists("[data-stands-for={selected.token()}]:focus") or not page.exists(":focus:not(.app)")
}

fn dismiss() {
  if presses.is_holding {
    presses.cancel_hold()
  } else if editor.selection is not none {
    editor.select(none)
  } else if editor.impact is some(impact) {
    editor.toggle_pick(impact.picked)
  }
}
