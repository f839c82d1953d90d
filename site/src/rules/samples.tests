import ./derive { derive }
import ./fixtures { AnyEnd, end, tangle, wired }
import ./sketch { End, Rule, Side }

// How many rows at the wire's end `side` go with this row, which is at its other end.
fn partner_count(made: Database, derived: Schema, wire: Int, side: Side, row: RowId) -> Int {
  columns = derived.foreign_keys_of(wire)
  if columns.first_where(it => it.reference.toward != side) is some(inward) {
    return made.pointers.count(
      it => it.to == row and it.from.home == inward.holder and it.column == inward.position
    )
  }

  made.pointers.count(it => it.from == row and it.column == columns[0].position)
}

fn expect_marks_obeyed(drawn: Sketch, seed: Int) {
  derived = derive(drawn)
  made = make_up(drawn, derived, seed)
  for it in derived.tables { expect 3 <= made.rows_of(it.id).size <= 11 }
  for id, wire in drawn.wires {
    for side in Side.all {
      End { is_many, is_required, .. } = wire.end(side)
      for row in made.rows_of(:entity(wire.end(side.other()).entity)) {
        count = partner_count(made, derived, id, side, row)
        expect (is_many or count <= 1) and (not is_required or count >= 1)
      }
    }
  }
}

test "made-up rows obey both ends of every wire" (wires: [(AnyEnd, AnyEnd)], seed: u8) {
  expect_marks_obeyed(tangle(wires), seed)
}

test "made-up rows obey each kind of wire between tables of different sizes" {
  marks = ["1", "0..1", "1..*", "0..*"]
  tried = (end(each(0..3), marks[each(0..4)]), end(each(0..3), marks[each(0..4)]))
  chain = [(end(0, "1"), end(1, "0..*")), (end(1, "1"), end(2, "0..*")), tried]
  expect_marks_obeyed(wired(["A", "B", "C"], chain), 0)
}

test "optional ends leave a row without a partner on each side" {
  drawn = wired(["Team", "Desk"], [(end(0, "0..1"), end(1, "0..*"))])
  made = make_up(drawn, derive(drawn), each(0..5))
  expect made.rows_of(:entity(1)).count(desk => made.target(desk, 1) is none) == 1
  expect made.rows_of(:entity(0)).count(team => made.pointers.all(it => it.to != team)) == 1
}

test "a linking table never has the same pair twice" {
  drawn = wired(["Post", "Tag"], [(end(0, "0..*"), end(1, "0..*"))])
  made = make_up(drawn, derive(drawn), each(0..20))
  pairs = made.rows_of(:link(0)).map(row => (made.target(row, 0), made.target(row, 1)))
  expect Set.of(pairs).size == pairs.size
}

fn expect_links_varied(drawn: Sketch, seed: Int) {
  made = make_up(drawn, derive(drawn), seed)
  for id, _ in drawn.wires {
    pairs = made.rows_of(:link(id)).map(row => (made.target(row, 0), made.target(row, 1)))
    expect pairs.count(((one, other)) => one == other) <= 1 and Set.of(pairs).size == pairs.size
  }
}

test "no linking table joins two rows to themselves, or has a pair twice" (
  wires: [(AnyEnd, AnyEnd)],
  seed: u8,
) {
  expect_links_varied(tangle(wires), seed)
}

test "a box's link to itself obeys its marks at any size, with no pair twice and at most one loop" {
  (start, finish) = (end(each(0..3), each("0..*", "1..*")), each("0..*", "1..*"))
  chain = [(end(0, "1"), end(1, "0..*")), (end(1, "1"), end(2, "0..*"))]
  drawn = wired(["A", "B", "C"], chain + [(start, end(start.entity, finish))])
  for seed in 0..100 {
    expect_links_varied(drawn, seed)
    expect_marks_obeyed(drawn, seed)
  }
}

test "changing a rule leaves the rows as they were" {
  made = Rule.all.map(rule => {
    drawn = wired(["Team", "Desk"], [(end(0, "0..1", rule), end(1, "0..*"))])
    make_up(drawn, derive(drawn), 0).pointers.map(it => (it.from, it.to))
  })

  expect made.all(it => it == made[0])
}
