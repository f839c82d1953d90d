// Turns a linking table into an ordinary box, which other boxes can be wired to.
import ./derive
import ./sketch { End, Entity, Side, Sketch, Spot, Wire }

// Returns the new box. It's none, and nothing changes, unless that's a many-to-many wire.
pub fn make_box(edit drawn: Sketch, id: Int, spot: Spot) -> Int? {
  wire = copy try drawn.wires.get(id)
  if not wire.is_many_to_many() { return none }
  box = drawn.add_entity(Entity { name: drawn.link_title(wire), spot, fields: wire.link_fields })
  drawn.remove_wire(id)
  _ = drawn.add_wire(half_of(wire, :start, box))
  _ = drawn.add_wire(half_of(wire, :finish, box))
  box
}

// The wire that takes over a linking table's reference to this side. A box's references have other
// defaults for their rules and names, so it spells out what the linking table's came to.
fn half_of(wire: Wire, side: Side, box: Int) -> Wire {
  end = wire.end(side)
  Wire {
    start: End {
      ..end,
      is_many: false,
      is_required: true,
      on_delete: derive.rule_for(end.on_delete, true, true),
      is_other: end.is_other or (side == :finish and wire.start.entity == wire.finish.entity),
    },
    finish: End { entity: box, is_many: true, is_required: wire.end(side.other()).is_required },
  }
}
