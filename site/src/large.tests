import json
import test_tabs
import ./driver { open_shop, pick, save_elsewhere, verdict }
import ./rules/sketch { Entity, Field, Sketch, Spot, one_to_many }

// Each box but the first has a parent, whose deletion cascades to it.
fn tree_of_boxes(count: Int) -> Sketch {
  var drawn = Sketch()
  for id in 0..count {
    _ = drawn.add_entity(Entity {
      name: "Box {id}",
      spot: Spot { x: id % 8 * 400, y: id / 8 * 400 },
      fields: ["name", "city", "status", "note"].map(name => Field { name }),
    })

    if id == 0 { continue }
    var wire = one_to_many(id / 2, id)
    wire.start.on_delete = :cascade
    wire.finish.is_required = true
    _ = drawn.add_wire(wire)
  }

  // The first box's rows make a ring, so any one of them takes every row with it.
  var ring = one_to_many(0, 0)
  ring.start.on_delete = :cascade
  ring.finish.is_required = true
  _ = drawn.add_wire(ring)
  drawn
}

test "a deletion that reaches sixty tables doesn't freeze the page" with test_tabs {
  set_time_limit(120s)
  tab = open_shop()
  save_elsewhere(tab, json.encode(tree_of_boxes(60)))
  for letter in "BCDEFABCDEFA".chars {
    pick(tab, "Box 0 {letter}")
    expect verdict(tab) == "Deleting Box 0 {letter}: Takes 477 other rows with it."
  }
}
