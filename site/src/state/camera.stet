// Which part of the diagram is on the screen.
import page
import extra/gestures { Motion, Placement }
import ../rules/geometry { Frame, Point }
import ./editor

pub const min_scale = 0.1
pub const max_scale = 2.0
const legible_scale = 0.7
const margin = 20.0
const hint_height = 24.0

pub var place = Placement {}

// It's the same as in app.css.
const small_window = "(max-width: 760px), (max-height: 520px)"

// Until someone pans or zooms, the diagram is opened or fitted again whenever its pane changes
// size.
type Framing = opened | fitted | by_hand
var framing = Framing.opened

task follow_window {
  loop {
    await next_draw()
    refit()
    await Window.wait_for(["resize"])
  }
}

var known_tables = editor.placed.frames.keys()

// A new table may have found room only off the screen, and Undo or another tab can bring in a
// sketch that lies somewhere else altogether.
task keep_in_sight {
  restart on editor.current.sketch

  await next_draw()
  (seen, frames) = (in_view(), editor.placed.frames)
  is_new_table_hidden =
    frames.any((id, frame) => not @known_tables.has(id) and not seen.surrounds(frame))
  @known_tables = frames.keys()
  if is_new_table_hidden or not frames.any((_, frame) => frame.is_within(0.0, seen)) { fit() }
}

fn viewport() -> Frame {
  box = page.rect("#diagram") else return Frame { x: 0.0, y: 0.0, width: 0.0, height: 0.0 }
  Frame { x: box.x, y: box.y, width: box.width, height: box.height }
}

pub fn follow(motion: Motion) {
  @place.follow(motion, min_scale, max_scale)
  @framing = :by_hand
}

pub fn zoom_by(scale: F64) {
  seen = viewport()
  follow(Motion { x: seen.width / 2.0, y: seen.height / 2.0, scale })
}

// The keyboard pans by moving the focus. The pointer's focus doesn't count, since that would move a
// box as it's being pressed.
pub action follow_focus() {
  restart if running

  await next_draw()
  focused = page.rect(".drawing > :is(:focus-visible, .box:has(:focus-visible))") else return
  seen = viewport()
  dx = shift_into(seen.width, focused.x - seen.x, focused.width)
  dy = shift_into(seen.height, focused.y - seen.y, focused.height)
  if dx != 0.0 or dy != 0.0 { follow(Motion { x: 0.0, y: 0.0, dx, dy }) }
}

// How far to move something so that it's between 0 and `room`. If it's too long, its start shows.
fn shift_into(room: F64, start: F64, length: F64) -> F64 {
  if 0.0 <= start <= room - length { return 0.0 }
  max(margin, min(start, room - margin - length)) - start
}

// The width and the height that a fitted diagram may take up.
pub fn room() -> (F64, F64) {
  seen = viewport()
  (seen.width - 2.0 * margin, seen.height - hint_height - 2.0 * margin)
}

pub fn fit() {
  @framing = :fitted
  center(min_scale)
}

// The tables of a sketch that has just been opened aren't new ones, to be kept in sight.
pub fn open() {
  @known_tables = editor.placed.frames.keys()
  show_opening()
}

// In a small window, a whole sketch may be too small to read. So it opens on its first box.
fn show_opening() {
  if not Window.matches_media(small_window) { return fit() }
  @framing = :opened
  center(legible_scale)
  first = editor.placed.frames.values().first() else return
  (seen, scale) = (viewport(), @place.scale)
  @place.x += shift_into(seen.width, @place.x + first.x * scale, first.width * scale)
  @place.y += shift_into(seen.height, @place.y + first.y * scale, first.height * scale)
}

fn center(least_scale: F64) {
  all = editor.placed.bounds() else {
    @place = Placement {}
    return
  }

  (seen, (width, height)) = (viewport(), room())
  scale = max(all.scale_to_fit(width, height), least_scale)
  middle = all.middle()
  @place = Placement {
    x: seen.width / 2.0 - middle.x * scale,
    y: (seen.height - hint_height) / 2.0 - middle.y * scale,
    scale,
  }
}

// The point of the diagram that's under the pointer.
pub fn point_of(event: PointerEvent) -> Point {
  seen = viewport()
  (x, y) = @place.point_under(event.client_x - seen.x, event.client_y - seen.y)
  Point { x, y }
}

// The part of the diagram that can be seen.
pub fn in_view() -> Frame {
  seen = viewport()
  (x, y) = @place.point_under(0.0, 0.0)
  Frame { x, y, width: seen.width / @place.scale, height: seen.height / @place.scale }
}

pub fn refit() {
  match @framing {
    :opened => show_opening()
    :fitted => fit()
    :by_hand => {}
  }
}
