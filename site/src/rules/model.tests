import ./examples { Example }
import ./fixtures { AnyEnd, Few, boxes, tangle }
import ./sketch { DataType, Field }

fn row(entity: Int, number: Int) -> RowId { RowId { home: :entity(entity), number } }

test "a row is called by its name, or else by its key" {
  shop = Model(Example.shop.sketch())
  expect shop.label(row(0, 1)) == "Bo Lindqvist" and shop.label(row(1, 2)) == "Order 203"
  expect shop.label(RowId { home: :link(1), number: 0 }).starts_with("Order 201 × ")
  expect shop.cell(row(2, 0), 0) == "PRO-301"
  expect Model(boxes([" "])).label(row(0, 0)) == "Record 101"
}

test "each type of field gets a value of that type" {
  var drawn = boxes(["Thing"])
  drawn.change_entity(0, it => it.fields =
    DataType.all.map(data_type => Field { name: "x", data_type }))
  made = Model(drawn)
  cells = List.filled_by(7, position => made.cell(row(0, 0), position) else "none")
  expect cells == ["101", "x A", "35", "78.00", "true", "2026-01-15", "2026-01-15 18:10"]
  uuid = made.cell(row(0, 0), 7) else "none"
  expect uuid.split('-').list().map(digits => Int(digits.size)) == [8, 4, 4, 4, 12]
  expect uuid.bytes.all(byte => byte is '0'..='9' | 'a'..='f' | '-')
  expect made.short_cell(row(0, 0), 7) == "{uuid.first_bytes(8)}…"
}

test "a filled reference holds the key of exactly one row" (wires: [(AnyEnd, AnyEnd)]) {
  made = Model(tangle(wires))
  for pointer in made.database.pointers {
    held = made.cell(pointer.from, pointer.column)
    expect made.database.rows_of(pointer.to.home).filter(it => made.cell(it, 0) == held)
      == [pointer.to]
  }
}

// The page deletes a row by adding it to `deleted`, and making the model again.
test "one more deleted row is one more deletion from the rows shown" (
  wires: [(AnyEnd, AnyEnd)],
  picks: [u8],
) {
  var deleted = List<RowId>(), left = Model(tangle(wires), 3).database
  for pick in picks[..min(picks.size, 8)] {
    if left.rows.is_empty() { break }
    picked = left.rows[Int(pick) % left.rows.size]
    deleted.push(picked)
    _ = left.delete(picked)
    expect Model(tangle(wires), 3, deleted).database == left
  }
}

test "an order's item isn't called what a product is" {
  var drawn = boxes(["Product", "Order item"])
  for id in 0..2 {
    drawn.change_entity(id, it => it.fields = [Field { name: "name" }])
  }

  made = Model(drawn)
  expect made.label(row(0, 0)) == "Kettle (products)"
  expect made.label(row(1, 0)) == "Kettle (order_items)"
}

test "no two rows are called the same" (wires: [(AnyEnd, AnyEnd)], names: [(Few, Text)]) {
  var drawn = tangle(wires)
  for id in 0..3 {
    drawn.change_entity(id, it => it.fields.push(Field { name: "name" }))
  }

  for (id, name) in names { drawn.change_entity(id, it => it.name = name) }
  made = Model(drawn)
  expect Set.of(made.database.rows.map(it => made.label(it))).size == made.database.rows.size
}

test "after any shuffle or deletions, every field is filled, and no unique one repeats" (
  wires: [(AnyEnd, AnyEnd)],
  seed: u8,
  picks: [(Few, Few)],
) {
  var drawn = tangle(wires)
  for id in 0..4 {
    drawn.change_entity(id, it => it.fields.push(Field { name: "status", is_unique: true }))
  }

  made = Model(drawn, seed, picks.map(((entity, number)) => row(entity, number)))
  for home in made.schema.tables {
    rows = made.database.rows_of(home.id)
    for position, column in home.columns {
      if not column.is_field() { continue }
      cells = rows.filter_map(it => made.cell(it, position))
      expect cells.size == rows.size and (not column.is_unique or Set.of(cells).size == rows.size)
    }
  }
}

test "a linking table's values are made up from its name, as a box's are" {
  var drawn = Example.shop.sketch()
  (name, value) = each(("Order line", "Order line A"), ("", "Kettle"))
  drawn.change_wire(1, it => {
    it.link_name = name
    it.link_fields = [Field { name: "name" }]
  })

  expect Model(drawn).cell(RowId { home: :link(1), number: 0 }, 2) == value
}
