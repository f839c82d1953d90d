// What a drag does: a box's moves it, and a +'s draws a wire. The sketch only changes at the drop,
// so a drag is one step for Undo, and one that's interrupted leaves nothing behind.
import browser
import ../rules/geometry { Point }
import ../rules/layout { Layout }
import ../rules/schema { TableId }
import ../rules/sketch { Spot }
import ./camera
import ./drawing
import ./editor { Selection }

pub type Held = box(TableId) | handle(entity: Int)
type Landing = paper | entity(Int) | elsewhere

pub type Drag {
  pub readonly pointer: Int,
  held: Held,
  from: Point,
  to: Point,
  over: Landing = :elsewhere,
}

// A wire that's being drawn, and the box that it's over.
pub data LooseWire { from: Point, to: Point, over: Int? }

pub fn Drag.new(held: Held, event: PointerEvent) -> Drag {
  point = camera.point_of(event)
  Drag { pointer: event.id, held, from: point, to: point }
}

pub fn Drag.follow(edit self, event: PointerEvent) {
  @to = camera.point_of(event)
  if @held is :handle(_) { @over = landing(event) }
}

pub fn Drag.screen_distance(self) -> F64 { @from.distance_to(@to) * camera.place.scale }

// It's none unless a box is held.
pub fn Drag.layout_if_dropped(self) -> Layout? {
  (id, spot) = try @moved_box()
  var drawn = copy editor.current.sketch
  layout.move_table(edit drawn, id, spot)
  layout.arrange(drawn, editor.current.schema)
}

pub fn Drag.loose_wire(self) -> LooseWire? {
  if @held is not :handle(_) { return none }
  LooseWire { from: @from, to: @to, over: if @over is :entity(id) { id } else { none } }
}

pub fn Drag.drop(self, event: PointerEvent) {
  if @moved_box() is some((id, spot)) {
    editor.change(drawn => layout.move_table(edit drawn, id, spot))
  }

  if @held is :handle(entity) { drop_wire(entity, event) }
}

fn Drag.moved_box(self) -> (TableId, Spot)? {
  :box(id) = @held else return none
  frame = try editor.placed.frames.get(id)
  (id, drawing.snapped(frame.x + @to.x - @from.x, frame.y + @to.y - @from.y))
}

// Only the browser knows all that's drawn at a point, and which of it is on top.
fn landing(event: PointerEvent) -> Landing {
  top = document.element_from_point(event.client_x, event.client_y) else return :elsewhere
  if top.matches(".paper") { return :paper }
  token = top.closest(".box")?.get_attribute("data-stands-for")
  for id, _ in editor.current.sketch.entities {
    if token == Selection.entity(id).token() { return :entity(id) }
  }

  :elsewhere
}

fn drop_wire(entity: Int, event: PointerEvent) {
  match landing(event) {
    :entity(other) => {
      drawing.add_wire(entity, other)

      // The press left the focus on the box that the wire was drawn from.
      if editor.selection is some(added) {
        Window.focus_match(".tag[data-stands-for={added.token()}]", 0)
      }
    }
    :paper => drawing.add_box(camera.point_of(event), wired_from: entity)
    :elsewhere => {}
  }
}
