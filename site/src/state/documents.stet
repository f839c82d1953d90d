// Opens other sketches, and saves this one as a file.
import browser
import json
import widgets/toasts
import ../rules/sketch { Sketch }
import ./camera
import ./editor

// A file this large is something else, and reading it could hang the page.
const largest_file = 1_000_000

pub fn open(take drawn: Sketch) {
  if drawn != editor.current.sketch { toasts.show("Undo brings back the sketch you had.") }
  editor.replace_sketch(drawn)
  camera.fit()
}

pub action open_file(file: File) {
  queue if running

  if Files.size(file) <= largest_file
      and await Files.read_text(file) is some(text)
      and json.try_decode<Sketch>(text) is some(drawn) {
    open(drawn)
  } else {
    toasts.show("That file isn’t a sketch, so nothing was changed.", kind: :error)
  }
}

pub fn download() {
  Files.download(File([json.encode(editor.current.sketch)], "sketch.json"))
}
