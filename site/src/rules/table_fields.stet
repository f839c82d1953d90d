// A table's fields, which are kept by its box, or by its wire if it's a linking table.
import ./schema { TableId }
import ./sketch { Field, Sketch }

pub fn of(drawn: Sketch, home: TableId) -> [Field] {
  match home {
    :entity(id) => drawn.entities[id].fields
    :link(wire) => drawn.wires[wire].link_fields
  }
}

pub fn change(edit drawn: Sketch, home: TableId, make: fn(edit List<Field>)) {
  match home {
    :entity(id) => drawn.change_entity(id, it => make(edit it.fields))
    :link(wire) => drawn.change_wire(wire, it => make(edit it.link_fields))
  }
}
