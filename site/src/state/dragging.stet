// Dragging a box to move it, or its handle to draw a wire. The sketch only changes when the pointer
// is let go, so a drag is one step for Undo, and one that's interrupted leaves nothing behind.
import browser
import widgets/menus
import ../rules/geometry { Point }
import ../rules/layout
import ../rules/schema { TableId }
import ../rules/sketch { Spot }
import ./camera
import ./drawing
import ./editor { Selection }
import ./pinching

// A press that strays by no more screen pixels than this is a click, or a tap.
const mouse_slack = 5.0
const finger_slack = 15.0

pub type Held = box(TableId) | handle(entity: Int)
type Landing = paper | entity(Int) | elsewhere

data Drag {
  held: Held,
  pointer: Int,
  from: Point,
  to: Point,
  over: Landing = :elsewhere,
  has_moved: Bool = false,
}

// A wire that's being drawn, and the box that it's over.
pub data LooseWire { from: Point, to: Point, over: Int? }

var drag: Drag? = none

// The browser sends a click at the end of a drag too, even one that was canceled.
var was_click = false

pub live is_held = @drag is not none

// The diagram as it would be if the box that's held were put down now.
pub live placed = if moved_box() is some((id, spot)) {
  var drawn = copy editor.current.sketch
  layout.move_table(edit drawn, id, spot)
  layout.arrange(drawn, editor.current.schema)
} else {
  editor.placed
}

pub live loose_wire: LooseWire? = match @drag {
  some(Drag { held: :handle(_), has_moved: true, from, to, over, .. }) => LooseWire {
    from,
    to,
    over: if over is :entity(id) { id } else { none },
  }
  else => none
}

// Undo or another tab may have taken away what's held.
task let_go_at_a_change {
  restart on editor.current.sketch

  cancel()
}

fn moved_box() -> (TableId, Spot)? {
  some(Drag { held: :box(id), has_moved: true, from, to, .. }) = @drag else return none
  frame = try editor.placed.frames.get(id)
  (id, drawing.snapped(frame.x + to.x - from.x, frame.y + to.y - from.y))
}

pub fn cancel() { @drag = none }

pub fn press(held: Held, event: PointerEvent) {
  event.stop_propagation()
  if event.button != 0 or pinching.is_pinch { return }
  @was_click = false
  point = camera.point_of(event)
  @drag = Drag { held, pointer: event.id, from: point, to: point }
}

pub fn move(event: PointerEvent) {
  if edit @drag is some(drag) and drag.pointer == event.id {
    drag.to = camera.point_of(event)
    if drag.held is :handle(_) { drag.over = landing(event) }
    slack = if event.touch { finger_slack } else { mouse_slack }
    if drag.from.distance_to(drag.to) * camera.place.scale > slack { drag.has_moved = true }
  }
}

pub fn release(event: PointerEvent) {
  ended = @drag else return
  if ended.pointer != event.id { return }
  moved = moved_box()
  cancel()
  @was_click = not ended.has_moved
  if moved is some((id, spot)) {
    editor.change(drawn => layout.move_table(edit drawn, id, spot))
  }

  if ended.has_moved and ended.held is :handle(entity) { drop_wire(entity, event) }
}

// This waits for the click, since a finger's goes to whatever is under it after it has lifted.
pub fn click_handle(entity: Int, event: PointerEvent) {
  event.stop_propagation()
  if not @was_click { return }
  editor.select(:entity(entity))
  menus.open_menu("wire-to")
}

// Only the browser knows all that's drawn at a point, and which of it is on top.
fn landing(event: PointerEvent) -> Landing {
  top = document.element_from_point(event.client_x, event.client_y) else return :elsewhere
  if top.matches(".paper") { return :paper }
  token = top.closest(".box")?.get_attribute("data-stands-for")
  for id, _ in editor.current.sketch.entities {
    if token == Selection.entity(id).token() { return :entity(id) }
  }

  :elsewhere
}

fn drop_wire(entity: Int, event: PointerEvent) {
  match landing(event) {
    :entity(other) => {
      drawing.add_wire(entity, other)

      // The press left the focus on the box that the wire was drawn from.
      if editor.selection is some(added) {
        Window.focus_match(".tag[data-stands-for={added.token()}]", 0)
      }
    }
    :paper => drawing.add_box(camera.point_of(event), wired_from: entity)
    :elsewhere => {}
  }
}
