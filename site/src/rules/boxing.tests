import ./derive { derive }
import ./fixtures { AnyEnd, end, tangle, wired }
import ./schema { Column, Table, TableId }
import ./sketch { Field, Rule }
import ./wording

const spot = Spot { x: 35, y: -70 }

fn boxed(take drawn: Sketch, wire: Int = 0) -> (Sketch, Int) {
  box = make_box(edit drawn, wire, spot) else panic("it's a many-to-many wire")
  (drawn, box)
}

fn sentences(drawn: Sketch) -> List<Text> {
  drawn.wires.values().flat_map(wire => Side.all.map(side => wording.sentence(drawn, wire, side)))
}

test "each old end has exactly one, and needs many just if it needed a partner" {
  (drawn, box) = boxed(wired(["Order", "Product"], [(end(0, "0..*"), end(1, "1..*"))]))
  expect drawn.entities[box] == Entity { name: "Order Product", spot }
  expect sentences(drawn) == [
    "Each Order Product has exactly one Order",
    "Each Order has one or more Order Products",
    "Each Order Product has exactly one Product",
    "Each Product has any number of Order Products",
  ]
}

test "the two ends of a box's link to itself are still told apart, even after a rename" {
  var drawn = boxed(wired(["Person"], [(end(0, "0..*"), end(0, "0..*"))])).0
  expect sentences(drawn)[2] == "Each Person Person has exactly one other Person"
  drawn.change_entity(0, it => it.name = "Member")
  expect derive(drawn).tables[1].columns.map(it => it.name)
    == ["id", "member_id", "other_member_id"]
}

test "a field called id is numbered, and isn't lost" {
  var drawn = wired(["A", "B"], [(end(0, "0..*"), end(1, "0..*"))])
  drawn.change_wire(0, it => it.link_fields = [Field { name: "id" }, Field { name: "a id" }])
  expect derive(boxed(drawn).0).tables[2].columns.map(it => it.name)
    == ["id", "id_2", "a_id", "a_id_2", "b_id"]
}

test "Make it a box leaves a wire that isn't many-to-many as it is" {
  before = wired(["A", "B"], [(end(0, "1"), end(1, "0..*"))])
  var drawn = copy before
  expect make_box(edit drawn, each(0, 9), spot) is none and drawn == before
}

// All that a database would know of each reference, but whether it's in the key.
fn references(of: Table) -> List<(Column, TableId, Rule)> {
  of.foreign_keys().map(it => {
    (
      Column { ..it.column, is_key: false, reference: none },
      it.reference.target,
      it.reference.on_delete,
    )
  })
}

fn fields(of: Table) -> List<Column> {
  of.columns.filter(it => it.is_field()).map(it => Column { ..it, name: "" })
}

fn expect_nothing_lost(before: Sketch, wire: Int) {
  (after, box) = boxed(before, wire)
  (was, now) = (derive(before), derive(after))
  (link, made) = (was.get(:link(wire)), now.get(:entity(box)))
  expect references(made) == references(link) and fields(made) == fields(link)
  expect now.tables.size == was.tables.size
  for it in was.tables {
    if it.id is :entity(_) { expect now.get(it.id) == it }
    if it.id is :link(other) and other != wire { expect now.get(it.id).columns == it.columns }
  }
}

test "the box has the table's fields and references, and the other tables stay the same" (
  wires: [(AnyEnd, AnyEnd)],
) {
  drawn = tangle(wires)
  for id, wire in drawn.wires {
    if wire.is_many_to_many() { expect_nothing_lost(drawn, id) }
  }
}

test "making a box keeps the references' names, whatever was typed" (
  name: Text,
  role: Text,
  is_loop: Bool,
) {
  finish = end(if is_loop { 0 } else { 1 }, "0..*", role: role)
  expect_nothing_lost(wired([name, name], [(end(0, "0..*"), finish)]), 0)
}

test "making a box keeps the references' names under each rule, even with a long or empty name" {
  name = each("", "?", "顧客".repeat(10), "aB".repeat(20))
  rule: Rule? =
    each(none, some(Rule.cascade), some(Rule.clear), some(Rule.block), some(Rule.hand_over))
  ends = (end(0, "0..*", rule), end(0, "1..*", rule, each("", "-", "friend")))
  expect_nothing_lost(wired([name], [ends]), 0)
}
