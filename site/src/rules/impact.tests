import ./examples { Example }
import ./fixtures { AnyEnd, Few, end, tangle, wired }
import ./wording { verdict }

fn row(entity: Int, number: Int) -> RowId { RowId { home: :entity(entity), number } }

test "Ada's three orders and their four links go, and her review stays" {
  found = assess(Model(Example.shop.sketch()), row(0, 0))
  expect verdict(found) == "Takes 7 other rows with it, and 1 row loses a reference."
  expect found.effects.map(it => it.steps_away) == [1, 1, 1, 2, 2, 2, 2, 1]
  expect found.fate(row(3, 5)) == :clear and found.fate(row(3, 0)) is none
  expect found.stranded.is_empty()
}

test "an order takes its two links, and clears nothing" {
  expect verdict(assess(Model(Example.shop.sketch()), row(1, 2))) == "Takes 2 other rows with it."
}

test "an order is stranded by losing its last product, but not one of two" {
  shop = Model(Example.shop.sketch())
  expect assess(shop, RowId { home: :link(1), number: 0 }).stranded.map(it => it.row) == [row(1, 0)]
  expect assess(shop, RowId { home: :link(1), number: 2 }).stranded.is_empty()
}

// The rows that are stranded by each deletion, as the first customer's orders go one by one.
fn stranded_in_turn(customer_mark: Str, order_mark: Str) -> List<List<RowId>> {
  drawn = wired(["Customer", "Order"], [(end(0, customer_mark), end(1, order_mark))])
  orders = Model(drawn).database.pointers.filter(it => it.to == row(0, 0)).map(it => it.from)
  List.filled_by(orders.size, at => {
    assess(Model(drawn, deleted: orders[..at]), orders[at]).stranded.map(it => it.row)
  })
}

test "a customer who must have an order is stranded by losing the last, and no sooner" {
  customer_mark = each("1", "0..1")
  expect stranded_in_turn(customer_mark, "1..*") == [[], [row(0, 0)]]
  expect stranded_in_turn("1", "1") == [[row(0, 0)]]
  expect stranded_in_turn("1", "0..*") == [[], [], []]
}

test "a row with two references to the picked one is counted once" {
  chain = (end(0, "0..1"), end(0, "0..1"))
  cleared = assess(Model(wired(["Step"], [chain, chain])), row(0, 0))
  expect cleared.effects.size == 2 and verdict(cleared) == "1 row loses a reference."

  blocking = (end(0, "0..1", :block), end(0, "0..1"))
  blocked = assess(Model(wired(["Step"], [blocking, chain, blocking])), row(0, 0))
  expect verdict(blocked) == "Blocked by 1 row. Nothing changes."
}

test "each row's fate is what a deletion does to it" (
  wires: [(AnyEnd, AnyEnd)],
  entity: Few,
  number: Few,
) {
  picked = row(entity, number)
  (before, after) = (Model(tangle(wires)), Model(tangle(wires), deleted: [picked]))
  found = assess(before, picked)
  expect found.is_blocked == (after == before)
  if found.is_blocked { return }
  for it in before.database.rows {
    had = before.database.pointers.count(held => held.from == it)
    has = after.database.pointers.count(held => held.from == it)
    is_as_before =
      before.database.pointers.all(held => held.from != it or after.database.pointers.has(held))
    match found.fate(it) {
      some(:picked | :cascade) => expect not after.database.rows.has(it)
      some(:clear) => expect after.database.rows.has(it) and has < had
      some(:block) => expect false
      some(:hand_over) => expect after.database.rows.has(it) and has == had and not is_as_before
      none => expect after.database.rows.has(it) and has == had and is_as_before
    }
  }
}

test "a deletion changes no cell's text but those that it marked" (
  wires: [(AnyEnd, AnyEnd)],
  entity: Few,
  number: Few,
) {
  picked = row(entity, number)
  (before, after) = (Model(tangle(wires)), Model(tangle(wires), deleted: [picked]))
  found = assess(before, picked)
  for it in after.database.rows {
    for position, column in after.schema.get(it.home).columns {
      rule = if found.is_blocked { none } else { found.rule_at(it, position) }
      wanted: Text? = match (rule, column.reference?.target) {
        (some(:clear), _) => none
        (some(:hand_over), some(home)) => before.cell(before.database.rows_of(home)[0], 0)
        else => before.cell(it, position)
      }

      expect after.cell(it, position) == wanted
    }
  }
}

test "a row that links a user to herself blocks once, on the wire as in the verdict" {
  blocking = end(0, "1..*", :block)
  made = Model(wired(["User"], [(blocking, blocking)]), seed: 3)
  found = assess(made, row(0, 0))
  expect found.effects.size == 2 and verdict(found) == "Blocked by 1 row. Nothing changes."
  expect found.crossing(made.schema.foreign_keys_of(0)).map(it => wording.crossing(found, it))
    == "1 blocks"
}

test "a deletion crosses a wire from the end where it starts" {
  made = Model(wired(["Post", "Tag"], [(end(0, "1..*"), end(1, "1..*"))]))
  sides = [0, 1].map(id => assess(made, row(id, 0)).crossing(made.schema.foreign_keys_of(0))?.from)
  expect sides == [some(Side.start), some(Side.finish)]
}

test "a wire that both cascades and blocks shows the block" {
  made = Model(wired(["User"], [(end(0, "1..*", :cascade), end(0, "1..*", :block))]), seed: 1)
  found = assess(made, row(0, 0))
  expect found.effects.any(it => it.via.on_delete == :cascade)
  expect found.crossing(made.schema.foreign_keys_of(0))
    is some(Crossing { from: :finish, fate: :block, .. })
}

// Walks down from a row, as the report's tree does, and returns the effects that it meets.
fn walk(found: Impact, from: RowId, depth: Int) -> List<Effect> {
  var met = List<Effect>()
  for effect in found.effects.filter(it => it.via.to == from) {
    expect effect.steps_away == depth
    met.push(effect)
    if effect.via.on_delete == :cascade { met.append(walk(found, effect.via.from, depth + 1)) }
  }

  met
}

test "the counts and the tree of causes tell of each reached row once" (
  wires: [(AnyEnd, AnyEnd)],
  entity: Few,
  seed: u8,
) {
  made = Model(tangle(wires), seed)
  for picked in made.database.rows_of(:entity(entity)) {
    found = assess(made, picked)
    for fate in [Fate.cascade, :clear, :block, :hand_over] {
      expect found.row_count(fate) == made.database.rows.count(it => found.fate(it) == fate)
    }

    expect walk(found, picked, 1).size == found.effects.size
    expect found.effects.count(it => it.via.on_delete == :cascade) == found.row_count(:cascade)
  }
}

test "no two lines of a report are alike, and each row that stays is given with its column" (
  wires: [(AnyEnd, AnyEnd)],
  entity: Few,
  seed: u8,
) {
  made = Model(tangle(wires), seed)
  for picked in made.database.rows_of(:entity(entity)) {
    found = assess(made, picked)
    var lines = Set<(RowId, Text)>()
    for effect in found.effects {
      (row, detail) = (effect.via.from, wording.detail(found, effect, made.schema))
      lines.add((row, detail))
      if found.fate(row) == :cascade { continue }
      named = made.schema.get(row.home).columns.find_where(it => detail.ends_with(" {it.name}"))
      expect named is some(position) and made.database.target(row, position) == effect.via.to
    }

    expect lines.size == found.effects.size
  }
}

test "a row with several fates shows the first of blocks, cleared and handed over" {
  // Each of these wires makes the same ring, so one row points at the picked one by all of them.
  (rules, fate) = each(
    ([Rule.hand_over, :hand_over], Fate.hand_over),
    ([Rule.hand_over, :clear], Fate.clear),
    ([Rule.clear, :hand_over], Fate.clear),
    ([Rule.block, :hand_over], Fate.block),
  )
  made = Model(wired(["Step"], rules.map(rule => (end(0, "0..1", rule), end(0, "1..*")))))
  found = assess(made, row(0, 2))
  expect found.fate(row(0, 1)) == fate and Rule.all.sum(it => found.row_count(Fate.under(it))) == 1
  expect [1, 2].map(column => found.rule_at(row(0, 1), column)) == [some(rules[0]), some(rules[1])]
}

test "the verdict counts each fate apart" {
  wires = [(1, Rule.cascade), (2, Rule.clear), (3, Rule.hand_over)].map(
    ((id, rule)) => (end(0, "0..1", rule), end(id, "1..*"))
  )
  expect verdict(assess(Model(wired(["A", "B", "C", "D"], wires)), row(0, 1)))
    == "Takes 1 other row with it, 1 row loses a reference, and 1 row is handed over."
}

test "a stand-in that loses its last partner, but is handed another, isn't stranded" {
  // Each step points at the next, so the last is the first one's only partner. Deleting it hands
  // over the one before.
  stranded = [Rule.hand_over, :clear].map(rule => {
    made = Model(wired(["Step"], [(end(0, "0..1", rule), end(0, "1..*"))]))
    assess(made, row(0, 5)).stranded.map(it => it.row)
  })

  expect stranded == [[], [row(0, 0)]]
}

test "a stand-in that's handed nothing is stranded like any other row" {
  made = Model(wired(["Team", "Desk"], [(end(0, "0..1", :hand_over), end(1, "1..*"))]))
  only = made.database.pointers.filter(it => it.to == row(0, 0)).map(it => it.from)
  left = Model(made.sketch, deleted: only[1..])
  expect assess(left, only[0]).stranded.map(it => it.row) == [row(0, 0)]
}
