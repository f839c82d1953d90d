// A sketch together with its tables and their rows, and what those look like as text.
import ./database { Database, Pointer, RowId, fills_required_columns, fit_their_columns }
import ./derive { derive }
import ./samples
import ./schema { Schema, TableId }
import ./sketch { Sketch }
import ./values

pub type Model {
  pub readonly sketch: Sketch,
  pub readonly schema: Schema,
  pub readonly database: Database,
  shared_names: Set<Text> = Set(),  // Each `row_name` that more than one row has.
}
  claim if derive(@sketch) returns derived { @schema == derived }
  claim fit_their_columns(@database.pointers, @schema)
  // A required reference is never empty, before or after any deletions.
  claim fills_required_columns(@database, @schema)
  claim every row in @database.rows { row.number >= 0 }

// `deleted` has the rows that someone has deleted from the made-up ones, in order.
pub fn Model.new(take drawn: Sketch, seed: Int = 0, deleted: [RowId] = []) -> Model {
  derived = derive(drawn)
  var rows = samples.make_up(drawn, derived, seed)
  for row in deleted { _ = rows.delete(row) }
  var made = Model { sketch: drawn, schema: derived, database: rows }
  made.shared_names = made.find_shared_names()
  made
}

// It's none for a reference that's empty.
pub fn Model.cell(self, row: RowId, position: Int) -> Text? {
  column = @schema.get(row.home).columns[position]
  if column.reference is not none { return @key_of(try @database.target(row, position)) }
  if column.is_key { return @key_of(row) }
  title: Text = match row.home {
    :entity(id) => @sketch.entities[id].title()
    :link(wire) => @sketch.link_title(@sketch.wires[wire])
  }

  values.field_value(title, column, row.number)
}

// What's proved of the pointers is true of what people read. Each pointer shows in its cell as its
// target's key, and a reference cell shows nothing but the key of a row that's there.
pub proof fn cells_show_the_pointers(model: Model, row: RowId, position: Int) {
  claim every pointer in model.database.pointers {
    if model.cell(pointer.from, pointer.column) returns held
        and model.cell(pointer.to, 0) returns its_key {
      held is not none and held == its_key
    }
  }

  claim if model.schema.column_at(row.home, position)?.reference is some(reference)
      and model.cell(row, position) returns some(held) {
    any target in model.database.rows {
      target.home == reference.target
        and if model.cell(target, 0) returns its_key { its_key == held }
    }
  }

  prove every pointer in model.database.pointers { has_own_key(model.schema, pointer.to.home) } by {
    leads_to_a_key(model, pointer)
  }
}

// No two rows of a box's table have the same key, so a reference can't be read as another row's.
pub proof fn keys_are_unique(model: Model, one: RowId, other: RowId) {
  require model.database.rows.has(one) and model.database.rows.has(other)
  claim if one.home == other.home
      and has_own_key(model.schema, one.home)
      and model.cell(one, 0) returns ones_key
      and model.cell(other, 0) returns others_key {
    (ones_key == others_key) == (one == other)
  }
}

// Whatever the seed and the deletions, a field is never empty, and a unique one never repeats.
pub proof fn fields_obey_their_marks(model: Model, one: RowId, other: RowId, position: Int) {
  claim if one.home == other.home
      and model.schema.column_at(one.home, position) is some(column)
      and not column.is_key
      and column.reference is none
      and model.cell(one, position) returns ones_value
      and model.cell(other, position) returns others_value {
    ones_value is not none
      and if column.is_unique { (ones_value == others_value) == (one == other) }
  }
}

spec fn has_own_key(derived: Schema, id: TableId) -> Bool {
  derived.column_at(id, 0) is some(column) and column.is_key and column.reference is none
}

proof fn leads_to_a_key(model: Model, pointer: Pointer) {
  require model.database.pointers.has(pointer)
  claim has_own_key(model.schema, pointer.to.home)
}

fn Model.key_of(self, row: RowId) -> Text {
  number = @schema.tables.find_where(it => it.id == row.home) else panic("the row has no table")
  home = @schema.tables[number]
  values.key_value(home.key_column().data_type, home.name, number, row.number)
}

// The same as `cell`, but with only the start of a UUID.
pub fn Model.short_cell(self, row: RowId, position: Int) -> Text? {
  whole = try @cell(row, position)
  if @schema.get(row.home).columns[position].data_type == :uuid {
    "{whole.first_bytes(8)}…"
  } else {
    whole
  }
}

// What to call a row in a sentence. If another has the same name, this adds its table's.
pub fn Model.label(self, row: RowId) -> Text {
  name = @row_name(row)
  if @shared_names.has(name) { "{name} ({@schema.get(row.home).name})" } else { name }
}

fn Model.find_shared_names(self) -> Set<Text> {
  var counts = Map<Text, Int>()
  for row in @database.rows { counts.get_or_insert(@row_name(row), 0) += 1 }
  Set.of(counts.keys().filter(name => counts[name] > 1))
}

// "Ada Okafor", "Order 203" or "Order 203 × Kettle".
fn Model.row_name(self, row: RowId) -> Text {
  :entity(id) = row.home else {
    linked = @database.pointers.filter(pointer => pointer.from == row)
    return linked.map(pointer => @row_name(pointer.to)).join(" × ")
  }

  title = @sketch.entities[id].title()
  match @schema.get(row.home).columns.first_where(values.is_name) {
    some(column) => values.field_value(title, column, row.number)
    none => "{title} {@short_cell(row, 0) else panic("a key is never empty")}"
  }
}
