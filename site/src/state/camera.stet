// Which part of the diagram is on the screen.
import page
import extra/gestures { Motion, Placement }
import ../rules/geometry { Frame, Point }
import ./editor

pub const min_scale = 0.1
pub const max_scale = 2.0
const legible_scale = 0.7
const margin = 20.0
const hint_height = 24.0

pub var place = Placement {}

// It's the same as in app.css.
const small_window = "(max-width: 760px), (max-height: 520px)"

// Until someone pans or zooms, the diagram is opened or fitted again whenever its pane changes
// size.
type Framing = opened | fitted | by_hand
var framing = Framing.opened

task follow_window {
  loop {
    await next_draw()
    refit()
    await Window.wait_for(["resize"])
  }
}

// A fitted diagram is fitted again. Any other is panned, and shrinks only if that isn't enough.
pub fn bring_into_view(frame: Frame) {
  if @framing == :fitted { fit() }
  if in_view().surrounds(frame) { return }
  (width, height) = room()
  scale = frame.scale_to_fit(width / @place.scale, height / @place.scale)
  if scale < 1.0 { zoom_by(scale) }
  pan_to(frame)
  @framing = :by_hand
}

// This pans no further than it has to, and keeps the zoom.
fn pan_to(frame: Frame) {
  (seen, scale) = (viewport(), @place.scale)
  @place.x += pan_distance(seen.width, @place.x + frame.x * scale, frame.width * scale)
  @place.y += pan_distance(seen.height, @place.y + frame.y * scale, frame.height * scale)
}

fn viewport() -> Frame {
  box = page.rect("#diagram") else return Frame { x: 0.0, y: 0.0, width: 0.0, height: 0.0 }
  Frame { x: box.x, y: box.y, width: box.width, height: box.height }
}

pub fn follow(motion: Motion) {
  @place.follow(motion, min_scale, max_scale)
  @framing = :by_hand
}

pub fn zoom_by(scale: F64) {
  seen = viewport()
  follow(Motion { x: seen.width / 2.0, y: seen.height / 2.0, scale })
}

// The keyboard pans by moving the focus. The pointer's focus doesn't count, since that would move a
// box as it's being pressed.
pub action follow_focus() {
  restart if running

  await next_draw()
  focused = page.rect(".drawing > :is(:focus-visible, .box:has(:focus-visible))") else return
  seen = viewport()
  dx = pan_distance(seen.width, focused.x - seen.x, focused.width)
  dy = pan_distance(seen.height, focused.y - seen.y, focused.height)
  if dx != 0.0 or dy != 0.0 { follow(Motion { x: 0.0, y: 0.0, dx, dy }) }
}

// How far to move something so that it's between 0 and `room`. If it's too long, its start shows.
fn pan_distance(room: F64, start: F64, length: F64) -> F64 {
  if 0.0 <= start <= room - length { return 0.0 }
  max(margin, min(start, room - margin - length)) - start
}

// The width and the height that a fitted diagram may take up.
pub fn room() -> (F64, F64) {
  seen = viewport()
  (seen.width - 2.0 * margin, seen.height - hint_height - 2.0 * margin)
}

pub fn fit() {
  @framing = :fitted
  center(min_scale)
}

// In a small window, a whole sketch may be too small to read. So it opens on its first box.
pub fn frame_for_opening() {
  if not Window.matches_media(small_window) { return fit() }
  @framing = :opened
  center(legible_scale)
  if editor.placed.frames.values().first() is some(first) { pan_to(first) }
}

fn center(least_scale: F64) {
  all = editor.placed.bounds() else {
    @place = Placement {}
    return
  }

  (seen, (width, height)) = (viewport(), room())
  scale = max(all.scale_to_fit(width, height), least_scale)
  middle = all.middle()
  @place = Placement {
    x: seen.width / 2.0 - middle.x * scale,
    y: (seen.height - hint_height) / 2.0 - middle.y * scale,
    scale,
  }
}

// Measures a point of the window from the top left corner of the diagram's pane, in screen pixels.
pub fn from_pane_corner(client_x: F64, client_y: F64) -> (F64, F64) {
  pane = viewport()
  (client_x - pane.x, client_y - pane.y)
}

// The point of the diagram that's under the pointer.
pub fn point_of(event: PointerEvent) -> Point {
  (pane_x, pane_y) = from_pane_corner(event.client_x, event.client_y)
  (x, y) = @place.point_under(pane_x, pane_y)
  Point { x, y }
}

// The part of the diagram that can be seen.
pub fn in_view() -> Frame {
  seen = viewport()
  (x, y) = @place.point_under(0.0, 0.0)
  Frame { x, y, width: seen.width / @place.scale, height: seen.height / @place.scale }
}

pub fn refit() {
  match @framing {
    :opened => frame_for_opening()
    :fitted => fit()
    :by_hand => {}
  }
}
