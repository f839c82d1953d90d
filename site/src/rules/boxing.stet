// Turns a linking table into an ordinary box, which other boxes can be wired to.
import ./derive
import ./schema { ForeignKey, Schema }
import ./sketch { End, Entity, Field, Rule, Side, Sketch, Spot, Wire }

// Whether `half` goes from exactly one of the box at an old `end` to many of the new `box`.
spec fn takes_over(half: Wire, end: End, opposite: End, box: Int) -> Bool {
  half.start.entity == end.entity
    and half.start.is_required
    and not half.start.is_many
    and half.start.role == end.role
    and half.start.on_delete == some(if end.on_delete == :block { Rule.block } else { :cascade })
    and half.finish.entity == box
    and half.finish.is_many
    and half.finish.is_required == opposite.is_required
}

// Returns the new box. It's none, and nothing changes, unless that's a many-to-many wire.
pub fn make_box(edit drawn: Sketch, id: Int, spot: Spot) -> Int? {
  claim (result is not none)
    == ((old drawn).wires.get(id) is some(it) and it.start.is_many and it.finish.is_many)
  claim if result is none { identical(drawn, old drawn) }

  // Every other box and wire is left alone, and one box and two wires take the old wire's place.
  claim every other, it in (old drawn).entities { drawn.entities.get(other) == it }
  claim every other, it in (old drawn).wires { other == id or drawn.wires.get(other) == it }
  claim if result is some(box) and (old drawn).wires.get(id) is some(was) {
    drawn.entities.get(box) is some(made)
      and not (old drawn).entities.has(box)
      and (every other, _ in drawn.entities { other == box or (old drawn).entities.has(other) })
      and made.spot == spot
      and made.primary_key == Field { name: "id", data_type: :integer }
      and made.fields == was.link_fields
      and any first, one in drawn.wires {
        takes_over(one, was.start, was.finish, box) and any second, another in drawn.wires {
          takes_over(another, was.finish, was.start, box)
            and first != second
            and every other, _ in drawn.wires {
              other == first or other == second or (other != id and (old drawn).wires.has(other))
            }
        }
      }
  }

  wire = copy try drawn.wires.get(id)
  if not wire.is_many_to_many() { return none }
  box = drawn.add_entity(Entity { name: drawn.link_title(wire), spot, fields: wire.link_fields })
  drawn.remove_wire(id)
  _ = drawn.add_wire(half_of(wire, :start, box))
  _ = drawn.add_wire(half_of(wire, :finish, box))
  box
}

// The wire that takes over a linking table's reference to this side. A box's references have other
// defaults for their rules and names, so it spells out what the linking table's came to.
fn half_of(wire: Wire, side: Side, box: Int) -> Wire {
  end = wire.end(side)
  Wire {
    start: End {
      ..end,
      is_many: false,
      is_required: true,
      on_delete: derive.rule_for(wire, side),
      is_other: end.is_other or (side == :finish and wire.start.entity == wire.finish.entity),
    },
    finish: End { entity: box, is_many: true, is_required: wire.end(side.other()).is_required },
  }
}

fn after_making_box(take drawn: Sketch, id: Int, spot: Spot) -> (Sketch, Int?) {
  box = make_box(edit drawn, id, spot)
  (drawn, box)
}

// This compares the tables before and after, and doesn't say how the wires bring that about.
pub proof fn references_outlast_boxing(before: Sketch, id: Int, spot: Spot, was: ForeignKey) {
  claim if after_making_box(before, id, spot) returns (after, some(box))
      and derive.derive(before) returns linked
      and derive.derive(after) returns boxed
      and linked.has_foreign_key(was)
      and was.holder == :link(id) {
    any now: ForeignKey {
      boxed.has_foreign_key(now)
        and now.holder == :entity(box)
        and now.reference.target == was.reference.target
        and now.reference.on_delete == was.reference.on_delete
        and now.column.data_type == was.column.data_type
        and now.column.is_required
        and not now.column.is_unique
    }
  }

  (made, added) = after_making_box(before, id, spot)
  derive.follows_its_wire(before, was)
  if added is some(new_box) {
    (wire, side) = (before.wires[id], was.reference.toward)
    prove every half_id, half in made.wires {
      if takes_over(half, wire.end(side), wire.end(side.other()), new_box) {
        has_reference(derive.derive(made), new_box, half.start, made)
      }
    } by {
      derive.makes_a_reference(made, half_id)
    }
  }
}

spec fn has_reference(derived: Schema, box: Int, toward: End, drawn: Sketch) -> Bool {
  any it: ForeignKey {
    derived.has_foreign_key(it)
      and it.holder == :entity(box)
      and it.reference.target == :entity(toward.entity)
      and it.reference.on_delete == toward.on_delete
      and it.column.data_type == drawn.entities.get(toward.entity)?.primary_key.data_type
      and it.column.is_required
      and not it.column.is_unique
  }
}
