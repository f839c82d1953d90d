// Checks the page's deletions against a real database. It loads the exported SQL into SQLite,
// deletes a row there, and compares what's left with what the page says is left.
import exec
import random
import /site/src/rules/database { RowId }
import /site/src/rules/examples { Example }
import /site/src/rules/model { Model }
import /site/src/rules/schema { Column, Table }
import /site/src/rules/sketch { End, Entity, Field, Rule, Sketch, Spot, Wire, key_types }
import /site/src/rules/sql { quoted }

fn random_sketch(seed: Int) -> Sketch {
  var rng = random.new(seed), drawn = Sketch()
  for name in ["Order", "order", "O'Brien \"Group\"", "SQLite file"] {
    _ = drawn.add_entity(Entity {
      name,
      spot: Spot { x: 0, y: 0 },
      primary_key: Field { name: "select", data_type: key_types[rng.below(3)] },
      fields: [Field { name: "name" }, Field { name: "Select" }],
    })
  }

  for _ in 0..rng.between(2, 8) {
    _ = drawn.add_wire(Wire { start: random_end(edit rng), finish: random_end(edit rng) })
  }

  drawn
}

fn random_end(edit rng: random.Rng) -> End {
  End {
    entity: rng.below(4),
    is_many: rng.chance(0.5),
    is_required: rng.chance(0.3),
    on_delete: rng.choice(Rule.all),
  }
}

fn positions(of: Table, is_wanted: fn(Column) -> Bool) -> List<Int> {
  List.filled_by(of.columns.size, at => Int(at)).filter(at => is_wanted(of.columns[at]))
}

fn is_compared(column: Column) -> Bool { column.is_key or column.reference is not none }

// A line for each row, with its keys and references.
fn lines_on_page(shown: Model) -> List<Text> {
  shown.database.rows.map(row => {
    home = shown.schema.get(row.home)
    "{home.name}|{positions(home, is_compared).map(at => shown.cell(row, at) else "").join("|")}"
  })
}

fn lines_in_sqlite(shown: Model, deleted: RowId) -> List<Text> {
  home = shown.schema.get(deleted.home)
  tests = positions(home, column => column.is_key)
    .map(at => "{quoted(home.columns[at].name)} = {sql.literal(shown, deleted, at)}")
  var script = sql.script(shown, :sqlite, with_rows: true)
  script.add("DELETE FROM {quoted(home.name)} WHERE {tests.join(" AND ")};\n")
  for it in shown.schema.tables {
    names = it.columns.filter(is_compared).map(column => quoted(column.name))
    script.add("SELECT '{it.name}', {names.join(", ")} FROM {quoted(it.name)};\n")
  }

  // With -safe, its input can reach nothing but the database in memory.
  start = exec.Start { input_permit: exec.any_input() }

  // SQLite reports a refused deletion, and then carries on with the script.
  ran = exec.run("sqlite3 -safe :memory:", start, timeout: 30s, input: script.bytes)
  ran.unchecked_output.utf8_lossy().lines().map(line => Text(line))
}

fn main() -> u8 {
  var tried = 0, blocked = 0
  for drawn in Example.all.map(it => it.sketch())
      + List.filled_by(30, seed => random_sketch(seed)) {
    before = Model(drawn)
    for row in before.database.rows {
      after = Model(drawn, deleted: [row])
      if lines_in_sqlite(before, row).sorted() != lines_on_page(after).sorted() {
        Console.print(
          "SQLite disagrees about {before.label(row)} in:\n{sql.script(before, :sqlite, true)}"
        )
        return 1
      }

      tried += 1
      if after == before { blocked += 1 }
    }
  }

  Console.print("SQLite agrees about {tried} deletions, of which {blocked} are blocked.")
  0
}
