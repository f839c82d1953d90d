// A sketch is what people draw: a box for each kind of record, and wires between the boxes.
// Everything else on the page is derived from it.
import json { Json }

const paper_reach = 1_000_000

pub type Coordinate = Int where -paper_reach <= it <= paper_reach
pub data Spot is Json { x: Coordinate, y: Coordinate }

pub fn Spot.nearest(x: F64, y: F64) -> Spot {
  Spot {
    x: x.round().to_int_clamped(-paper_reach, paper_reach),
    y: y.round().to_int_clamped(-paper_reach, paper_reach),
  }
}

pub type DataType = text | integer | decimal | boolean | date | timestamp | uuid
pub const key_types: List<DataType> = [:integer, :uuid, :text]

// A key is always required and unique, so its marks aren't read.
pub data Field is Json {
  name: Text,
  data_type: DataType = :text,
  is_required: Bool = false,
  is_unique: Bool = false,
}

// While it can't, a choice of Unique is kept, but lapses.
pub fn Field.can_be_unique(self) -> Bool { @data_type != :boolean }

pub data Entity is Json {
  name: Text,
  spot: Spot,
  primary_key: Field = Field { name: "id", data_type: :integer },
  fields: List<Field> = [],
} where primary_key.data_type is :integer | :uuid | :text

pub fn Entity.title(self) -> Str {
  if @name.is_blank() { "Record" } else { @name.trim() }
}

// What happens to a row when the row that it points at is deleted.
pub table Rule | words: Str {
  cascade      | "cascade"
  clear        | "clear"
  block        | "block"
  hand_over    | "hand over"
}

// An end says how many rows of its own entity go with one row at the wire's other end.
pub data End is Json {
  entity: Int,
  is_many: Bool,
  is_required: Bool,
  role: Text = "",          // What the other end calls this one, such as "manager".
  on_delete: Rule? = none,  // The rule for references to this end, if someone has chosen one.
  is_other: Bool = false,   // It was the second end of a box's link to itself: the "other" Person.
}

// The four ways to mark an end.
pub table Mark | is_many: Bool | is_required: Bool | words: Str {
  exactly_one  | false         | true              | "exactly one"
  at_most_one  | false         | false             | "at most one"
  one_or_more  | true          | true              | "one or more"
  any_number   | true          | false             | "any number"
}

pub fn End.mark(self) -> Mark {
  claim result.is_many == @is_many and result.is_required == @is_required

  match (@is_many, @is_required) {
    (false, true) => :exactly_one
    (false, false) => :at_most_one
    (true, true) => :one_or_more
    (true, false) => :any_number
  }
}

pub fn End.set_mark(edit self, mark: Mark) {
  claim self == End { ..old self, is_many: mark.is_many, is_required: mark.is_required }

  (@is_many, @is_required) = (mark.is_many, mark.is_required)
}

pub type Side = start | finish

pub table Side.other(self) -> Side {
  :start  => :finish
  :finish => :start
}

// A wire keeps what it has for its linking table even while it isn't many-to-many.
pub data Wire is Json {
  start: End,
  finish: End,
  link_spot: Spot? = none,  // Where the table has been dragged to.
  link_name: Text = "",
  link_fields: List<Field> = [],
}

pub fn Wire.end(self, side: Side) -> edit End {
  if side == :start { @start } else { @finish }
}

pub fn Wire.is_many_to_many(self) -> Bool { @start.is_many and @finish.is_many }

pub fn Wire.is_one_to_many(self) -> Bool { @start.is_many != @finish.is_many }

pub fn Wire.touches(self, entity: Int) -> Bool {
  @start.entity == entity or @finish.entity == entity
}

pub type Sketch { pub readonly entities: Map<Int, Entity>, pub readonly wires: Map<Int, Wire> }
  // No wire has a loose end.
  claim every _, wire in @wires {
    @entities.has(wire.start.entity) and @entities.has(wire.finish.entity)
  }

pub Sketch is Json

pub fn Sketch.new() -> Sketch { Sketch { entities: Map(), wires: Map() } }

// What one row of a wire's linking table is called, such as "Order line" or else "Order Product".
pub fn Sketch.link_title(self, wire: Wire) -> Text {
  if not wire.link_name.is_blank() { return wire.link_name.trim() }
  "{@entities[wire.start.entity].title()} {@entities[wire.finish.entity].title()}"
}

fn unused_id<T>(items: Map<Int, T>) -> Int {
  claim not items.has(result)

  var id: Int = items.size
  while items.has(id) { id += 1 }
  id
}

pub fn Sketch.add_entity(edit self, take entity: Entity) -> Int {
  claim @entities.get(result) == entity and not (old @entities).has(result)
  claim every id, other in old @entities { @entities.get(id) == other }
  claim identical(@wires, old @wires)

  id = unused_id(@entities)
  @entities[id] = entity
  id
}

// Does nothing if there's no such entity.
pub fn Sketch.change_entity(edit self, id: Int, change: fn(edit Entity)) {
  claim every other, entity in old @entities { other == id or @entities.get(other) == entity }
  claim identical(@wires, old @wires)

  if edit @entities.get(id) is some(entity) { change(edit entity) }
}

// The entity's wires go with it.
pub fn Sketch.remove_entity(edit self, id: Int) {
  claim not @entities.has(id)
  claim every other, entity in old @entities { other == id or @entities.get(other) == entity }
  claim every wire_id, wire in old @wires {
    if wire.start.entity == id or wire.finish.entity == id {
      not @wires.has(wire_id)
    } else {
      @wires.get(wire_id) == wire
    }
  }

  @wires.retain((_, wire) => not wire.touches(id))
  @entities.retain((other, _) => other != id)
}

fn Sketch.can_hold(self, wire: Wire) -> Bool {
  @entities.has(wire.start.entity) and @entities.has(wire.finish.entity)
}

// Returns none if one of the wire's entities is missing.
pub fn Sketch.add_wire(edit self, take wire: Wire) -> Int? {
  claim (result is not none)
    == (@entities.has(wire.start.entity) and @entities.has(wire.finish.entity))
  claim if result is some(id) { @wires.get(id) == wire and not (old @wires).has(id) }
  claim every id, other in old @wires { @wires.get(id) == other }
  claim identical(@entities, old @entities)

  if not @can_hold(wire) { return none }
  id = unused_id(@wires)
  @wires[id] = wire
  id
}

// A new wire is the commonest kind: one `parent` has any number of `child` rows. If they're the
// same box, the parent is optional, so that a tree can have a root.
pub fn one_to_many(parent: Int, child: Int) -> Wire {
  Wire {
    start: End { entity: parent, is_many: false, is_required: parent != child },
    finish: End { entity: child, is_many: true, is_required: false },
  }
}

// Does nothing if there's no such wire, or if the change would leave it with a loose end.
pub fn Sketch.change_wire(edit self, id: Int, change: fn(edit Wire)) {
  claim every other, it in old @wires { other == id or @wires.get(other) == it }
  claim identical(@entities, old @entities)

  var wire = copy @wires.get(id) else return
  change(edit wire)
  if @can_hold(wire) { @wires[id] = wire }
}

pub fn Sketch.remove_wire(edit self, id: Int) {
  claim not @wires.has(id)
  claim every other, wire in old @wires { other == id or @wires.get(other) == wire }
  claim identical(@entities, old @entities)

  @wires.retain((other, _) => other != id)
}
