// Sketches for the rules' tests.
import ./sketch { End, Entity, Field, Rule, Sketch, Spot, Wire, key_types }

pub fn boxes(names: [Str]) -> Sketch {
  var drawn = Sketch()
  for at, name in names {
    _ = drawn.add_entity(Entity { name, spot: Spot { x: 400 * at, y: 0 } })
  }

  drawn
}

// `mark` is "1", "0..1", "1..*" or "0..*".
pub fn end(entity: Int, mark: Str, on_delete: Rule? = none, role: Str = "") -> End {
  End { entity, is_many: mark.ends_with("*"), is_required: mark.starts_with("1"), on_delete, role }
}

pub fn wired(names: [Str], wires: [(End, End)]) -> Sketch {
  var drawn = boxes(names)
  for (start, finish) in wires { _ = drawn.add_wire(Wire { start, finish }) }
  drawn
}

// Each order has a buyer, with the given rule, and a payer, which blocks.
pub fn buyer_and_payer(buyer_rule: Rule) -> Sketch {
  ends = [end(0, "1", buyer_rule, "buyer"), end(0, "1", :block, "payer")]
  wired(["Customer", "Order"], ends.map(customer => (customer, end(1, "0..*"))))
}

pub type Few = Int where 0 <= it <= 3
pub data AnyEnd { entity: Few, is_many: Bool, is_required: Bool, on_delete: Rule? }

// With only four boxes, generated wires often make loops and cycles, and run side by side. The
// boxes' names clash, and their keys have different types. Every other wire has a name and fields
// for its linking table, which clash too.
pub fn tangle(wires: [(AnyEnd, AnyEnd)]) -> Sketch {
  ends = wires[..min(wires.size, 12)].map(((start, finish)) => (start.end(), finish.end()))
  var drawn = wired(["Item", "item", "Items items", ""], ends)
  for id in 0..4 {
    drawn.change_entity(id, entity => {
      entity.primary_key.data_type = key_types[id % 3]
      entity.fields = [Field { name: "item id" }, Field { name: "ID" }]
    })
  }

  for id in 0..ends.size by 2 {
    drawn.change_wire(id, wire => {
      wire.link_name = "Item"
      wire.link_fields = [
        Field { name: "item id", is_unique: true },
        Field { name: "quantity", data_type: :integer, is_required: true, is_unique: true },
        Field { name: "id", is_required: true },
      ]
    })
  }

  drawn
}

fn AnyEnd.end(self) -> End {
  End { entity: @entity, is_many: @is_many, is_required: @is_required, on_delete: @on_delete }
}
