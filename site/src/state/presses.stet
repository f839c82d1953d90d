// Decides what each press on the diagram means.
//
//   Where it lands    If it stays there            If it strays
//   A box             selects it (its on.click)    moves it
//   A box's +         offers boxes to wire to      draws a wire
//   The bare paper    closes the panel             pans
//
// Two clicks in a row on the bare paper add a box. Two fingers zoom, wherever they land.
import browser
import extra/gestures { Pointers }
import widgets/menus
import ./camera
import ./dragging { Drag, Held }
import ./drawing
import ./editor

// A press that strays by no more screen pixels than this is a click, or a tap.
const mouse_slack = 5.0
const finger_slack = 15.0

// What the latest press on a box or a +, or of a second finger, has turned out to be.
type Meaning =
  | nothing
  | undecided(Drag)  // The pointer is down, and hasn't strayed.
  | drag(Drag)       // It has strayed. This stays a drag even if it comes back.
  | click            // It was let go without straying.
  | pinch            // This outlasts all the fingers, so that the last of them drags nothing.

var meaning = Meaning.nothing

pub live is_holding = @meaning is :undecided(_) | :drag(_)

// The diagram as it would be if the box that's dragged were put down now.
pub live placed = if @meaning is :drag(drag) and drag.layout_if_dropped() is some(moved) {
  moved
} else {
  editor.placed
}

pub live loose_wire = if @meaning is :drag(drag) { drag.loose_wire() } else { none }

// On a box or its +.

pub fn hold(held: Held, event: PointerEvent) {
  event.stop_propagation()
  if event.button != 0 or @meaning is :pinch { return }
  @meaning = :undecided(Drag(held, event))
}

pub fn move_held(event: PointerEvent) {
  var drag = held_by(event) else return
  drag.follow(event)
  slack = if event.touch { finger_slack } else { mouse_slack }
  has_strayed = @meaning is :drag(_) or drag.screen_distance() > slack
  @meaning = if has_strayed { :drag(drag) } else { :undecided(drag) }
}

pub fn release_held(event: PointerEvent) {
  drag = held_by(event) else return
  if @meaning is :undecided(_) {
    @meaning = :click
  } else {
    @meaning = :nothing
    drag.drop(event)
  }
}

fn held_by(event: PointerEvent) -> Drag? {
  match @meaning {
    :undecided(drag) | :drag(drag) if drag.pointer == event.id => drag
    else => none
  }
}

pub fn cancel_hold() {
  if @is_holding { @meaning = :nothing }
}

// Undo or another tab may have taken away what's held.
task let_go_at_a_change {
  restart on editor.current.sketch

  cancel_hold()
}

// This waits for the browser's click, since a finger's goes to whatever is under it after it has
// lifted. The browser sends one at the end of a drag too, even one that was canceled.
pub fn click_handle(entity: Int, event: PointerEvent) {
  event.stop_propagation()
  if @meaning is not :click { return }
  editor.select(:entity(entity))
  menus.open_menu("wire-to")
}

// On the bare paper.

// The pointers that went down on it. `Pointers` tells a pan from a click by itself.
var on_paper = Pointers.new()

// The browser sends a dblclick to whatever got the second press, wherever the first one was.
var paper_clicks_in_a_row = 0

task hear_presses_off_the_paper {
  loop {
    await Window.wait_for_press_outside(".paper")
    @paper_clicks_in_a_row = 0
  }
}

pub fn press_paper(event: PointerEvent) {
  if event.button != 2 { @on_paper.press(event) }
}

pub fn move_on_paper(event: PointerEvent) {
  if @on_paper.move(event) is some(motion) and @meaning is not :pinch { camera.follow(motion) }
}

pub fn release_paper(event: PointerEvent) {
  is_click = @on_paper.lift(event)
  @paper_clicks_in_a_row = if is_click { @paper_clicks_in_a_row + 1 } else { 0 }
}

pub fn cancel_on_paper(event: PointerEvent) { @on_paper.cancel(event) }

pub fn click_paper() {
  if @paper_clicks_in_a_row >= 1 { editor.select(none) }
}

pub fn double_click_paper(event: PointerEvent) {
  if @paper_clicks_in_a_row >= 2 { drawing.add_box(camera.point_of(event)) }
}

// With two fingers.

// Every finger on the diagram, whatever it's on. `on_paper` wouldn't hear of one that's on a box.
var fingers = Pointers.new()

// These capture, so they hear of a finger before whatever it's on, which can't hide it from them.
pub fn listen_for_pinches(diagram: HTMLElement) {
  diagram.on_pointerdown(it => notice_press(it), capture: true)
  diagram.on_pointermove(it => move_finger(it), capture: true)
  diagram.on_pointerup(it => forget_finger(it), capture: true)
  diagram.on_pointercancel(it => forget_finger(it), capture: true)
}

fn notice_press(event: browser.PointerEvent) {
  // A finger can lift unheard, if what it was on has been removed.
  if event.is_primary { @fingers = Pointers.new() }

  // A second finger takes back any drag that the first had begun.
  if @fingers.count() > 0 { @meaning = :pinch } else if @meaning is :pinch { @meaning = :nothing }

  if event.pointer_type == "touch" { @fingers.press(as_finger(event)) }
}

fn move_finger(event: browser.PointerEvent) {
  if @fingers.count() == 0 { return }
  if @fingers.move(as_finger(event)) is some(motion) and @meaning is :pinch {
    camera.follow(motion)
  }
}

// This is `cancel` even for a finger that lifts, since `lift` would also judge whether that was a
// tap. A tap is for whatever the finger was on to judge.
fn forget_finger(event: browser.PointerEvent) { @fingers.cancel(as_finger(event)) }

fn as_finger(event: browser.PointerEvent) -> PointerEvent {
  (x, y) = camera.from_pane_corner(event.client_x, event.client_y)
  PointerEvent { id: event.pointer_id, x, y, touch: true }
}
