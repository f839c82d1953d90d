// Checks the exported SQL in a real database. SQLite has to refuse just the changes that would
// break a mark on the sketch, and after each deletion it has to hold what the page says is left.
import codec
import exec
import random
import /site/src/rules/boxing
import /site/src/rules/database { RowId }
import /site/src/rules/examples { Example }
import /site/src/rules/model { Model }
import /site/src/rules/schema { Column, ForeignKey, Table }
import /site/src/rules/sketch {
  DataType, End, Entity, Field, Rule, Side, Sketch, Spot, Wire, key_types,
}
import /site/src/rules/sql { Dialect, quoted }
import /site/src/rules/table_fields

fn random_sketch(seed: Int) -> Sketch {
  var rng = random.new(seed), drawn = Sketch()
  for name in ["Order", "order", "O'Brien \"Group\"", "SQLite file"] {
    _ = drawn.add_entity(Entity {
      name,
      spot: Spot { x: 0, y: 0 },
      primary_key: Field { name: "select", data_type: key_types[rng.below(3)] },
      fields: [Field { name: "name" }, Field { name: "Select" }],
    })
  }

  for _ in 0..rng.between(2, 8) {
    _ = drawn.add_wire(Wire { start: random_end(edit rng), finish: random_end(edit rng) })
  }

  for id in drawn.entities.keys() {
    drawn.change_entity(id, it => it.fields.push(random_field(edit rng)))
  }

  for id in drawn.wires.keys() {
    drawn.change_wire(id, it => {
      it.link_name = ["", "Order"][rng.below(2)]
      it.link_fields = List.filled_by(rng.below(4), _ => random_field(edit rng))
    })
  }

  drawn
}

fn random_field(edit rng: random.Rng) -> Field {
  Field {
    name: ["status", "quantity", "email", "order select"][rng.below(4)],
    data_type: DataType.all[rng.below(DataType.all.size)],
    is_required: rng.chance(0.5),
    is_unique: rng.chance(0.7),
  }
}

// The shop, with fields of both marks in its orders and their lines.
fn marked_shop() -> Sketch {
  var drawn = Example.shop.sketch()
  drawn.change_entity(
    1,
    it => it.fields += [
      Field { name: "status", is_required: true, is_unique: true },
      Field { name: "flag", is_unique: true },
    ],
  )
  drawn.change_wire(1, it => {
    it.link_name = "Order line"
    it.link_fields = [
      Field { name: "quantity", data_type: :integer, is_required: true, is_unique: true },
      Field { name: "unit price", data_type: :decimal },
    ]
  })

  drawn
}

fn with_links_boxed(take drawn: Sketch) -> Sketch {
  for id in drawn.wires.keys() { _ = boxing.make_box(edit drawn, id, Spot { x: 0, y: 0 }) }
  drawn
}

// Each end that has Block, or no rule, gets Hand over.
fn with_hand_overs(take drawn: Sketch) -> Sketch {
  for id in drawn.wires.keys() {
    for side in Side.all {
      drawn.change_wire(id, it => {
        if it.end(side).on_delete is none | some(:block) { it.end(side).on_delete = :hand_over }
      })
    }
  }

  drawn
}

fn shop_with_stand_in() -> Sketch {
  var drawn = Example.shop.sketch()
  drawn.change_wire(0, it => it.start.on_delete = :hand_over)
  drawn
}

// Reviews cascade to customers, so a deletion can take the stand-in along. An order may also vanish
// by way of a second reference to a customer.
fn shop_with_cascades() -> Sketch {
  var drawn = shop_with_stand_in()
  for (parent, child) in [(3, 0), (0, 1)] {
    _ = drawn.add_wire(Wire {
      start: End { entity: parent, is_many: false, is_required: true, on_delete: :cascade },
      finish: End { entity: child, is_many: true, is_required: false },
    })
  }

  drawn
}

fn random_end(edit rng: random.Rng) -> End {
  End {
    entity: rng.below(4),
    is_many: rng.chance(0.5),
    is_required: rng.chance(0.3),
    on_delete: rng.choice(Rule.all),
  }
}

fn positions(of: Table, is_wanted: fn(Column) -> Bool) -> List<Int> {
  List.filled_by(of.columns.size, at => Int(at)).filter(at => is_wanted(of.columns[at]))
}

fn is_compared(column: Column) -> Bool { column.is_key or column.reference is not none }

// A line for each row, with its keys and references.
fn lines_on_page(model: Model) -> List<Text> {
  model.database.rows.map(row => {
    home = model.schema.get(row.home)
    "{home.name}|{positions(home, is_compared).map(at => model.cell(row, at) else "").join("|")}"
  })
}

data Disagreement { about: Text }
data Reply { lines: List<Text>, errors: List<Text> }

// SQLite reports a statement that it refuses, and then carries on with the script.
fn run(script: Str) -> Reply {
  // With -safe, its input can reach nothing but the database in memory.
  start = exec.Start { input_permit: exec.any_input() }
  ran = exec.run("sqlite3 -safe :memory:", start, timeout: 30s, input: script.bytes)
  Reply { lines: lines_of(ran.unchecked_output), errors: lines_of(ran.error) }
}

fn lines_of(output: [u8]) -> List<Text> { output.utf8_lossy().lines().map(line => Text(line)) }

// Runs `statements` on a fresh database. They have to meet this one refusal, or else none at all.
fn attempt(setup: Str, statements: Str, refusal: Text?) -> List<Text> {
  reply = run("{setup}{statements}\n")
  is_expected = match refusal {
    some(words) => reply.errors is [only] and only.ends_with(": {words} (19)")
    none => reply.errors.is_empty()
  }

  if not is_expected {
    fail Disagreement {
      about: "{statements}\nwanted: {refusal else "no error"}\ngot: {reply.errors.join("\n")}",
    }
  }

  reply.lines
}

fn where_is(model: Model, row: RowId) -> Text {
  home = model.schema.get(row.home)
  tests = positions(home, column => column.is_key)
    .map(at => "{quoted(home.columns[at].name)} = {sql.literal(model, row, at)}")
  "WHERE {tests.join(" AND ")}"
}

// In a linking table, this links the same pair twice.
fn check_repeated_key(model: Model, setup: Str, home: Table) {
  row = model.database.rows_of(home.id)[0]
  other = model.database.rows_of(home.id)[1]
  keys = positions(home, column => column.is_key)
  changes = keys.map(at => "{quoted(home.columns[at].name)} = {sql.literal(model, other, at)}")
  key_names = keys.map(at => "{home.name}.{home.columns[at].name}")
  _ = attempt(
    setup,
    "UPDATE {quoted(home.name)} SET {changes.join(", ")} {where_is(model, row)};",
    "UNIQUE constraint failed: {key_names.join(", ")}",
  )
}

// Empties a reference, points it at a missing row, and gives it another row's target. What should
// be refused is read from the wire's marks, and not from the column that was derived for it.
fn check_marks(model: Model, setup: Str, foreign_key: ForeignKey) {
  ForeignKey { holder, position, column, reference } = foreign_key
  wire = model.sketch.wires[reference.wire]
  must_be_filled = wire.is_many_to_many() or wire.end(reference.toward).is_required
  may_be_shared = wire.end(reference.toward.other()).is_many

  filled = model.database.rows_of(holder).filter(it => model.cell(it, position) is not none)
  (row, other, name) = (filled[0], filled[1], model.schema.get(holder).name)
  full_name = "{name}.{column.name}"
  var tries: List<(Text, Text?)> = [
    ("NULL", if must_be_filled { "NOT NULL constraint failed: {full_name}" } else { none }),
    ("'missing'", "FOREIGN KEY constraint failed"),
  ]
  if not wire.is_many_to_many() {
    refusal: Text? = if may_be_shared { none } else { "UNIQUE constraint failed: {full_name}" }
    tries.push((sql.literal(model, other, position), refusal))
  }

  for (value, refusal) in tries {
    change = "UPDATE {quoted(name)} SET {quoted(column.name)} = {value} {where_is(model, row)};"
    _ = attempt(setup, change, refusal)
  }
}

// Empties each field, and gives it another row's value. What should be refused is read from the
// field's marks, and not from its column.
fn check_fields(model: Model, setup: Str, home: Table) {
  (row, other) = (model.database.rows_of(home.id)[0], model.database.rows_of(home.id)[1])
  for at, field in table_fields.of(model.sketch, home.id) {
    position = at + if home.id is :link(_) { 2 } else { 1 }
    name = home.columns[position].name
    is_unique = field.is_unique and field.data_type != :boolean
    for (value, is_refused, constraint) in [
      (Text("NULL"), field.is_required, "NOT NULL"),
      (sql.literal(model, other, position), is_unique, "UNIQUE"),
    ] {
      change = "UPDATE {quoted(home.name)} SET {quoted(name)} = {value} {where_is(model, row)};"
      refusal: Text? = if is_refused {
        "{constraint} constraint failed: {home.name}.{name}"
      } else {
        none
      }

      _ = attempt(setup, change, refusal)
    }
  }
}

// The rows load after each shuffle, and every quantity is a whole number.
fn check_shuffles() {
  for seed in 0..=20 {
    setup = sql.script(Model(marked_shop(), seed), :sqlite, with_rows: true)
    if attempt(setup, "SELECT DISTINCT typeof(quantity) FROM order_lines;", none) != ["integer"] {
      fail Disagreement { about: "the quantities, after {seed} shuffles" }
    }
  }
}

fn check_deletion(before: Model, setup: Str, row: RowId, earlier: [RowId] = []) {
  after = Model(before.sketch, deleted: earlier + [row])
  var script = "DELETE FROM {quoted(before.schema.get(row.home).name)} {where_is(before, row)};"
  for it in before.schema.tables {
    names = it.columns.filter(is_compared).map(column => quoted(column.name))
    script.add("\nSELECT '{it.name}', {names.join(", ")} FROM {quoted(it.name)};")
  }

  refusal: Text? = if after == before { "FOREIGN KEY constraint failed" } else { none }
  if attempt(setup, script, refusal).sorted() != lines_on_page(after).sorted() {
    fail Disagreement { about: "what deleting {before.label(row)} leaves" }
  }
}

// Tries each row in turn on what's left. A table's stand-in comes first, so later deletions may
// find it gone, or have rows that were handed to it.
fn check_deletions_in_turn(drawn: Sketch) {
  var deleted = List<RowId>()
  for row in Model(drawn).database.rows {
    before = Model(copy drawn, deleted: deleted)
    if not before.database.rows.has(row) { continue }
    check_deletion(before, sql.script(before, :sqlite, with_rows: true), row, deleted)
    deleted.push(row)
  }
}

// This lets SQLite run PostgreSQL's script, by moving each foreign key into its table's CREATE. As
// in PostgreSQL, both of its tables have to have been created by the time that it's added.
fn with_foreign_keys_moved(script: Str) -> Text {
  var statements = List<Text>()
  for statement in script.split_text("\n\n") {
    if not statement.contains("REFERENCES") {
      statements.push(statement)
      continue
    }

    [
      "ALTER",
      "TABLE",
      holder,
      "ADD",
      "FOREIGN",
      "KEY",
      _,
      "REFERENCES",
      target,
      ..,
    ] = statement.words().list() else fail Disagreement { about: statement }
    _ = find_creation(statements, target)
    at = find_creation(statements, holder)
    constraint = statement.words().list()[4..].join(" ").replace(";", "")
    statements[at] = statements[at].replace("\n);", ",\n  {constraint}\n);")
  }

  "PRAGMA foreign_keys = ON;\n{statements.join("\n\n")}"
}

fn find_creation(statements: [Text], quoted_name: Str) -> Int {
  statements.find_where(it => it.starts_with("CREATE TABLE {quoted_name} ("))
    else fail Disagreement { about: "{quoted_name}, which hasn't been created yet" }
}

fn check_script(model: Model, script: Str, dialect: Dialect) {
  setup: Text = if dialect == :postgres { with_foreign_keys_moved(script) } else { script }
  for it in model.schema.tables { check_repeated_key(model, setup, it) }
  for it in model.schema.tables { check_fields(model, setup, it) }
  for it in model.schema.foreign_keys() { check_marks(model, setup, it) }
  for row in model.database.rows { check_deletion(model, setup, row) }
}

// A box's name goes into its made-up values, which have to come back whole, but for any NUL.
fn check_name(name: Str, dialect: Dialect) {
  var drawn = Sketch()
  _ = drawn.add_entity(Entity { name, spot: Spot { x: 0, y: 0 }, fields: [Field { name: "name" }] })
  model = Model(drawn)
  wanted = model.database.rows
    .filter_map(row => model.cell(row, 1))
    .map(value => codec.hex(value.bytes.filter(byte => byte != 0)))
  query = "SELECT lower(hex(name)) FROM {quoted(model.schema.tables[0].name)};"
  if attempt(sql.script(model, dialect, with_rows: true), query, none) != wanted {
    fail Disagreement { about: "its values" }
  }
}

fn main() -> u8 {
  for code in 0..256 {
    odd = Char(u8(code))
    for dialect in Dialect.all {
      check_name("{odd}a{odd}b{odd}", dialect) catch Disagreement(found) {
        Console.print("With character {code} in a box's name, SQLite disagrees about {found.about}")
        return 1
      }
    }
  }

  check_shuffles() catch Disagreement(found) {
    Console.print("In the shop, SQLite disagrees about {found.about}")
    return 1
  }

  sketches = Example.all.map(it => it.sketch())
    + [marked_shop(), with_links_boxed(marked_shop())]
    + List.filled_by(30, seed => random_sketch(seed))
    + List.filled_by(5, seed => with_links_boxed(random_sketch(seed)))
    + [shop_with_stand_in(), shop_with_cascades(), with_hand_overs(Example.forum.sketch())]
    + List.filled_by(12, seed => with_hand_overs(with_links_boxed(random_sketch(seed))))
  for drawn in sketches {
    model = Model(drawn)
    for dialect in Dialect.all {
      script = sql.script(model, dialect, with_rows: true)
      check_script(model, script, dialect) catch Disagreement(found) {
        Console.print("{script}\nWith this {dialect.title}, SQLite disagrees about {found.about}")
        return 1
      }
    }

    if not model.schema.has_rule(:hand_over) { continue }
    check_deletions_in_turn(drawn) catch Disagreement(found) {
      Console.print("{sql.script(model, :sqlite)}\nIn turn, SQLite disagrees about {found.about}")
      return 1
    }
  }

  Console.print("SQLite agrees about {sketches.size} sketches, in both dialects.")
  0
}
