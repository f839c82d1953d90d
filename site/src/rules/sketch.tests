fn named(name: Str) -> Entity { Entity { name, spot: Spot { x: 0, y: 0 } } }

fn chain() -> Sketch {
  var sketch = Sketch()
  for name in ["Customer", "Order", "Invoice"] { _ = sketch.add_entity(named(name)) }
  _ = sketch.add_wire(one_to_many(0, 1))
  _ = sketch.add_wire(one_to_many(1, 2))
  sketch
}

test "removing an entity takes its wires, and no others" {
  var sketch = chain()
  sketch.remove_entity(0)
  expect sketch.entities.keys() == [1, 2] and sketch.wires.keys() == [1]
}

test "an entity that's added after a removal replaces nothing" {
  var sketch = chain()
  sketch.remove_entity(0)
  _ = sketch.add_entity(named("Refund"))
  expect sketch.entities.values().map(entity => entity.name) == ["Order", "Invoice", "Refund"]
}

test "a wire can't be given a loose end" {
  var sketch = chain()
  expect sketch.add_wire(one_to_many(0, 9)) is none
  sketch.change_wire(0, wire => wire.end(:finish).entity = 9)
  expect sketch == chain()
}

test "a sketch reads back from JSON, unless a wire is loose or a key has an odd type" {
  text = json.encode(chain())
  expect json.try_decode<Sketch>(text) == chain()
  expect json.try_decode<Sketch>(text.replace(`"entity":2`, `"entity":9`)) is none
  expect json.try_decode<Sketch>(text.replace("integer", "boolean")) is none
}
