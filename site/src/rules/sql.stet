// Writes the tables as SQL. Names are always quoted, since people call things "order" and "group".
import ./database { RowId, stand_in_of }
import ./model { Model }
import ./schema { Column, ForeignKey, Schema, Table }
import ./sketch { DataType, Rule }

const made_up_note = "-- This default is a made-up key. Replace it with your own stand-in's."

pub table Dialect | title: Str {
  postgres        | "PostgreSQL"
  sqlite          | "SQLite"
}

table type_name(data_type: DataType, dialect: Dialect) -> Text {
  :uuid    | :sqlite => "text"
  :decimal | _       => "numeric"
  _        | _       => data_type.name
}

// RESTRICT would also refuse for a row that the same deletion takes anyway, unlike the preview.
table action_for(rule: Rule) -> Str {
  :cascade   => "CASCADE"
  :clear     => "SET NULL"
  :block     => "NO ACTION"
  :hand_over => "SET DEFAULT"
}

// PostgreSQL can't refer to a table that isn't there yet, so its foreign keys come last. SQLite
// can, but has no way to add one to a table later.
pub fn script(model: Model, dialect: Dialect, with_rows: Bool = false) -> Text {
  derived = model.schema
  var statements = derived.tables.map(it => create_table(model, it, dialect))
  if with_rows {
    statements.append(derived.tables.filter_map(it => insert_rows(model, it)))
  }

  if dialect == :postgres {
    for it in derived.foreign_keys() {
      statements.push(
        "ALTER TABLE {quoted(derived.get(it.holder).name)}\n  ADD {constraint(derived, it)};"
      )
    }
  }

  setup = if dialect == :sqlite { "PRAGMA foreign_keys = ON;\n" } else { "" }
  "{setup}BEGIN;\n\n{statements.join("\n\n")}\n\nCOMMIT;\n"
}

// A derived name never has a quote in it.
pub fn quoted(name: Str) -> Text { "\"{name}\"" }

fn create_table(model: Model, created: Table, dialect: Dialect) -> Text {
  var lines = created.columns.map(column => definition(model, column, dialect))
  key_names = created.columns.filter(column => column.is_key).map(column => quoted(column.name))
  lines.push("PRIMARY KEY ({key_names.join(", ")})")
  if dialect == :sqlite {
    lines.append(created.foreign_keys().map(it => constraint(model.schema, it)))
  }

  "CREATE TABLE {quoted(created.name)} (\n  {lines.join(",\n  ")}\n);"
}

fn definition(model: Model, column: Column, dialect: Dialect) -> Text {
  var text = "{quoted(column.name)} {type_name(column.data_type, dialect)}"
  if column.is_required { text.add(" NOT NULL") }
  if column.is_unique { text.add(" UNIQUE") }
  if column.reference is some(it) and it.on_delete == :hand_over {
    return "{made_up_note}\n  {text} DEFAULT {literal(model, stand_in_of(it.target), 0)}"
  }

  text
}

// A deferred check waits for every cascade to end, and lets rows that need each other be added.
fn constraint(derived: Schema, foreign_key: ForeignKey) -> Text {
  target = derived.get(foreign_key.reference.target)
  "FOREIGN KEY ({quoted(foreign_key.column.name)}) "
    + "REFERENCES {quoted(target.name)} ({quoted(target.key_column().name)})\n"
    + "    ON DELETE {action_for(foreign_key.reference.on_delete)} DEFERRABLE INITIALLY DEFERRED"
}

fn insert_rows(model: Model, filled: Table) -> Text? {
  rows = model.database.rows_of(filled.id).map(row => {
    cells = List.filled_by(filled.columns.size, position => literal(model, row, position))
    "  ({cells.join(", ")})"
  })

  if rows.is_empty() { return none }
  "INSERT INTO {quoted(filled.name)} VALUES\n{rows.join(",\n")};"
}

pub fn literal(model: Model, row: RowId, position: Int) -> Text {
  value = model.cell(row, position) else return "NULL"
  match model.schema.get(row.home).columns[position].data_type {
    :integer | :decimal | :boolean => value
    // A name from a file may have a NUL, which SQL's text can't.
    else => "'{value.replace("\0", "").replace("'", "''")}'"
  }
}
