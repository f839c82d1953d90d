// What people do on the paper.
import ../rules/boxing
import ../rules/geometry { Facing, Frame, Point }
import ../rules/layout
import ../rules/schema { TableId }
import ../rules/sketch { Entity, Field, Spot }
import ./camera
import ./editor

const grid_step = 10.0
const room_for_a_wire = 130.0
const first_fields: List<Field> = [Field { name: "name" }]

pub fn snapped(x: F64, y: F64) -> Spot {
  Spot.nearest((x / grid_step).round() * grid_step, (y / grid_step).round() * grid_step)
}

pub fn add_box(near: Point, wired_from: Int? = none) {
  add_box_at(editor.placed.free_frame(near, first_fields.size + 1, grid_step), wired_from)
}

fn add_box_at(frame: Frame, wired_from: Int? = none) {
  id = editor.change(drawn => {
    added =
      drawn.add_entity(Entity { name: "", spot: snapped(frame.x, frame.y), fields: first_fields })
    if wired_from is some(parent) { _ = drawn.add_wire(sketch.one_to_many(parent, added)) }
    added
  })

  editor.select(:entity(id))
  Window.focus("entity-name")
}

table arrow_direction(key_name: Str) -> Facing? {
  "ArrowUp"    => :up
  "ArrowDown"  => :down
  "ArrowLeft"  => :left
  "ArrowRight" => :right
  else         => none
}

pub fn nudge(id: TableId, event: KeyEvent) {
  toward = arrow_direction(event.key) else return
  event.prevent_default()
  frame = editor.placed.frames[id]
  spot = snapped(frame.x + toward.dx * grid_step, frame.y + toward.dy * grid_step)
  source = "table {editor.current.schema.get(id).name}"
  editor.change(drawn => layout.move_table(edit drawn, id, spot), source)
  camera.follow_focus()
}

pub fn add_wire(from: Int, to: Int) {
  id = editor.change(drawn => drawn.add_wire(sketch.one_to_many(from, to))) else return
  editor.select(:wire(id))
}

pub fn make_box(wire: Int) {
  frame = editor.placed.frames[:link(wire)]
  spot = Spot.nearest(frame.x, frame.y)
  id = editor.change(drawn => boxing.make_box(edit drawn, wire, spot)) else return
  editor.select(:entity(id))
}

pub fn add_box_in_view() {
  (seen, room) = (camera.in_view(), camera.room())
  add_box_at(editor.placed.next_frame(seen, room, first_fields.size + 1, room_for_a_wire))
}
