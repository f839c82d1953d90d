fn row(number: Int) -> RowId { RowId { home: :entity(0), number } }

// Each link is a row, its rule, and the row that it points at.
fn six_rows(links: [(Int, Rule, Int)]) -> Database {
  var database = Database(List.filled_by(6, number => row(number)))
  for column, (from, on_delete, to) in links {
    database.point(Pointer { from: row(from), column, to: row(to), on_delete })
  }

  database
}

fn numbers(rows: [RowId]) -> List<Int> { rows.map(it => it.number) }

test "a cascade runs down a chain, and never up it" {
  var database = six_rows([(3, :cascade, 2), (2, :cascade, 1), (1, :cascade, 0), (4, :clear, 3)])
  expect numbers(database.preview(row(1)).vanishing) == [1, 2, 3]
  expect database.target(row(4), 3) == row(3)
  expect database.delete(row(1))
  expect numbers(database.rows) == [0, 4, 5] and database.target(row(4), 3) is none
}

test "one blocker at the far end of a cascade stops all of it" {
  before = six_rows([(1, :cascade, 0), (2, :clear, 0), (3, :block, 1)])
  var database = copy before
  expect database.preview(row(0)).blockers.map(it => it.from) == [row(3)]
  expect not database.delete(row(0))
  expect database == before
}

test "a row that vanishes anyway doesn't block" {
  preview = six_rows([(1, :block, 0), (1, :cascade, 0), (0, :block, 0)]).preview(row(0))
  expect numbers(preview.vanishing) == [0, 1] and not preview.is_blocked()
}

test "a ring of cascades takes each row once" {
  ring = six_rows([(1, :cascade, 0), (2, :cascade, 1), (0, :cascade, 2)])
  expect numbers(ring.preview(row(1)).vanishing) == [1, 2, 0]
}

test "a row is handed to the first, by that one reference, unless it vanishes anyway" {
  var database =
    six_rows([(3, :hand_over, 1), (3, :hand_over, 2), (4, :hand_over, 1), (4, :cascade, 1)])
  expect database.preview(row(1)).handed_over.map(it => it.from) == [row(3)]
  expect database.delete(row(1))
  expect numbers(database.rows) == [0, 2, 3, 5]
  expect database.target(row(3), 0) == row(0) and database.target(row(3), 1) == row(2)
}

test "the stand-in can be handed to itself" {
  var database = six_rows([(0, :hand_over, 1)])
  expect database.delete(row(1)) and database.target(row(0), 0) == row(0)
}

test "a row blocks if its stand-in is the picked row, or a cascade takes that" {
  before =
    six_rows(each([(3, :hand_over, 0), (0, :cascade, 1)], [(3, :hand_over, 1), (0, :cascade, 1)]))
  for picked in [before.pointers[0].to, row(1)] {
    var database = copy before
    preview = database.preview(picked)
    expect preview.blockers.map(it => it.from) == [row(3)] and preview.handed_over.is_empty()
    expect not database.delete(picked) and database == before
  }
}

test "a stand-in that nothing needs can go, and then no other row takes its place" {
  var database = six_rows([(3, :hand_over, 2)])
  expect database.delete(row(0))
  expect not database.delete(row(2))
}
