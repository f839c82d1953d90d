// Decides where each table and wire is drawn.
import ./geometry { Facing, Frame, Point, Route, Socket }
import ./schema { Schema, TableId }
import ./sketch { Side, Sketch, Spot }

pub const box_width = 220.0
const clearance = 24.0

// These are the heights that table_box.css gives to the parts of a box.
pub fn box_height(column_count: Int) -> F64 { 78.0 + 24.0 * F64(column_count) }

pub data Layout { frames: Map<TableId, Frame>, routes: Map<Int, Route> }

// One end of a wire, before it has its place along the edge that it leaves by.
data Exit { wire: Int, side: Side, entity: Int, facing: Facing, heading_for: Point }

pub fn arrange(drawn: Sketch, derived: Schema) -> Layout {
  var placed = Layout { frames: Map(), routes: Map() }
  for it in derived.tables {
    spot = spot_of(drawn, it.id) else continue
    placed.frames[it.id] = Frame {
      x: F64(spot.x),
      y: F64(spot.y),
      width: box_width,
      height: box_height(it.columns.size),
    }
  }

  exits = all_exits(drawn, placed.frames)
  for pair in exits.chunks(2) {
    [start, finish] = pair.map(exit => socket_for(exit, exits, placed.frames)) else never
    placed.routes[pair[0].wire] = Route { start, finish }
  }

  // A linking table stays near its wire until someone moves it.
  for it in derived.tables {
    if it.id is :link(wire) and not placed.frames.has(it.id) {
      frame = placed.free_frame(placed.routes[wire].middle(), it.columns.size)
      placed.frames[it.id] = frame
    }
  }

  placed
}

fn spot_of(drawn: Sketch, id: TableId) -> Spot? {
  match id {
    :entity(entity) => drawn.entities[entity].spot
    :link(wire) => drawn.wires[wire].link_spot
  }
}

pub fn move_table(edit drawn: Sketch, id: TableId, spot: Spot) {
  match id {
    :entity(entity) => drawn.change_entity(entity, it => it.spot = spot)
    :link(wire) => drawn.change_wire(wire, it => it.link_spot = spot)
  }
}

// Each wire's start is followed by its finish.
fn all_exits(drawn: Sketch, frames: Map<TableId, Frame>) -> List<Exit> {
  var exits = List<Exit>()
  for wire, ends in drawn.wires {
    (start, finish) = (ends.start.entity, ends.finish.entity)
    (from, to) = (frames[:entity(start)], frames[:entity(finish)])
    (leaves, arrives) = facings(from, to, frames)
    exits.push(Exit { wire, side: :start, entity: start, facing: leaves, heading_for: to.middle() })
    exits.push(Exit {
      wire,
      side: :finish,
      entity: finish,
      facing: arrives,
      heading_for: from.middle(),
    })
  }

  exits
}

// A wire that would pass behind a box arches round it instead, if there's a clear way.
fn facings(from: Frame, to: Frame, frames: Map<TableId, Frame>) -> (Facing, Facing) {
  if from == to { return (:up, :up) }

  direct = (facing_toward(from, to), facing_toward(to, from))
  for (leaves, arrives) in [direct, (:up, :up), (:down, :down), (:left, :left), (:right, :right)] {
    route = Route { start: from.socket(leaves, 0.5), finish: to.socket(arrives, 0.5) }
    points = List.filled_by(21, step => route.point_at(F64(step) / 20.0))
    if not frames.any((_, frame) => points.any(point => frame.contains(point))) {
      return (leaves, arrives)
    }
  }

  direct
}

// Boxes that are diagonal to each other get a wire with one bend, down and then across. Any others
// are joined across the wider gap.
fn facing_toward(own: Frame, far: Frame) -> Facing {
  (dx, dy) = (far.middle().x - own.middle().x, far.middle().y - own.middle().y)
  sideways = if dx >= 0.0 { Facing.right } else { Facing.left }
  upper = if dy > 0.0 { own } else { far }
  is_diagonal = dx.abs() > box_width / 2.0 + 70.0 and dy.abs() > upper.height / 2.0 + 70.0
  if is_diagonal {
    return if dy > 0.0 { :down } else { sideways }
  }

  (across, down) = own.gaps(far)
  if across >= down { sideways } else if dy > 0.0 { :down } else { :up }
}

// Wires that share an edge are spread along it in the order of where they're going, so that they
// seldom cross.
fn socket_for(exit: Exit, exits: [Exit], frames: Map<TableId, Frame>) -> Socket {
  var sharing = exits.filter(it => it.entity == exit.entity and it.facing == exit.facing)
  sharing.sort_with((a, b) => a.along_edge() < b.along_edge())
  place = sharing.find(exit) else never
  frames[:entity(exit.entity)].socket(exit.facing, F64(place + 1) / F64(sharing.size + 1))
}

fn Exit.along_edge(self) -> F64 {
  if @facing is :up | :down { @heading_for.x } else { @heading_for.y }
}

// The boxes, and a few patches along each wire.
fn Layout.occupied(self) -> List<Frame> {
  @frames.values() + @routes.values().flat_map(route => {
    [0.1, 0.3, 0.5, 0.7, 0.9].map(t => Frame.around(route.point_at(t), 40.0, 40.0))
  })
}

pub fn Layout.bounds(self) -> Frame? { geometry.bounds(@occupied()) }

// Finds room for another box, close to the given point.
pub fn Layout.free_frame(self, near: Point, column_count: Int, margin: F64 = clearance) -> Frame {
  occupied = @occupied()
  var distance = 0.0
  loop {
    for facing in Facing.all {
      frame =
        Frame.around(Socket { at: near, facing }.out(distance), box_width, box_height(column_count))
      if not occupied.any(other => frame.is_within(margin, other)) { return frame }
    }

    distance += 20.0
  }
}

// Finds room for another box, in the middle of what's `seen` or else in line with one that's there.
// It fills what's seen a row at a time. After that it goes wherever the whole diagram would have to
// shrink least, to fit in a pane that has this much `room`.
pub fn Layout.next_frame(
  self,
  seen: Frame,
  room: (F64, F64),
  column_count: Int,
  margin: F64,
) -> Frame {
  (occupied, middle) = (@occupied(), seen.middle())
  nearest = @free_frame(middle, column_count, margin)
  all = @bounds() else return nearest
  in_line = @frames.values().flat_map(it => {
    [
      (it.right() + margin, it.y),
      (it.x - margin - nearest.width, it.y),
      (it.x, it.bottom() + margin),
      (it.x, it.y - margin - nearest.height),
    ].map(((x, y)) => Frame { ..nearest, x, y })
  })

  free = in_line.filter(frame => not occupied.any(other => frame.is_within(margin, other)))
  (free + [nearest]).min_by(frame => {
    is_hidden = not seen.surrounds(frame)
    scale = if is_hidden { all.joined(frame).scale_to_fit(room.0, room.1) } else { 1.0 }
    (is_hidden, -scale, (frame.middle().y - middle.y).abs(), frame.middle().distance_to(middle))
  }) else never
}
