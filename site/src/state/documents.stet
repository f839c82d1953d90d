// Opens an example, a file or a blank sketch in place of the one that's open.
import browser
import json
import widgets/dialog
import widgets/toasts
import ../rules/examples
import ../rules/sketch { Sketch }
import ./camera
import ./editor
import ./keep_in_view

// A file this large is something else, and reading it could hang the page.
const largest_file = 1_000_000

// The sketch that's waiting to replace this one.
var offered: Sketch? = none

pub fn open(take drawn: Sketch) { @offered = drawn }

// A handler can't ask, since the menu's item or the file's field has gone by then. Stet withdraws
// such a question unless a key or a pointer was pressed, and an assistive tool may press neither.
task consider_offer {
  restart on @offered

  drawn = copy @offered else return
  await replace_with(drawn)
  @offered = none
}

// The browser keeps only one sketch, and Undo doesn't outlast the tab. So this asks first.
fn replace_with(take drawn: Sketch) {
  editor.catch_up()
  while drawn != editor.current.sketch and not examples.is_ready_made(editor.current.sketch) {
    is_agreed = await dialog.confirm(
      "Replace your sketch?",
      detail: "This browser keeps only one. To come back to yours later, save it as a file first.",
      accept: "Replace it",
      decline: "Keep mine",
      is_destructive: true,
    )
    if not is_agreed { return }

    // The answer was about what's on show, and not about a save that this tab has missed.
    asked_about = copy editor.current.sketch
    editor.catch_up()
    if editor.current.sketch == asked_about { break }
  }

  if drawn != editor.current.sketch { toasts.show("Undo brings back the sketch you had.") }
  editor.replace_sketch(drawn)
  keep_in_view.forget_earlier_sketch()
  camera.frame_for_opening()
}

pub action open_file(file: File) {
  queue if running

  if Files.size(file) <= largest_file
      and await Files.read_text(file) is some(text)
      and json.try_decode<Sketch>(text) is some(drawn) {
    open(drawn)
  } else {
    toasts.show("That file isn’t a sketch, so nothing was changed.", kind: :error)
  }
}
