// Works out the tables that a sketch needs.
import ./names
import ./schema { Column, ForeignKey, Reference, Schema, Table, TableId, has_key_of_type }
import ./sketch { DataType, End, Entity, Field, Rule, Side, Sketch, Wire }
import ./table_fields

part proofs/derive

// PostgreSQL has these columns in every table, and refuses others of the same names.
const system_columns: List<Text> = ["tableoid", "xmin", "cmin", "xmax", "cmax", "ctid"]

// The two references are the whole key, and after them comes just a plain column for each field.
spec fn joins_both_ends(columns: [Column], wire: Wire) -> Bool {
  [first, second, ..] = columns else return false
  columns.size == 2 + wire.link_fields.size
    and (every at in 2..columns.size { holds_field(columns[at], wire.link_fields[at - 2]) })
    and first.is_key
    and first.reference?.target == :entity(wire.start.entity)
    and first.reference?.toward == :start
    and second.is_key
    and second.reference?.target == :entity(wire.finish.entity)
    and second.reference?.toward == :finish
}

spec fn column_count(columns: [Column], wire: Int) -> Int {
  columns.count(column => column.reference?.wire == wire)
}

spec fn have_their_own_wires(columns: [Column]) -> Bool {
  every later, column in columns {
    every earlier in 0..later {
      column.reference is none or columns[earlier].reference?.wire != column.reference?.wire
    }
  }
}

// Whether a reference column is where its wire's marks put it, and enforces them. It points at the
// `far` end. This is written from the marks alone, and shares no helper with the code.
spec fn is_as_marked(column: Column, holder: TableId, drawn: Sketch) -> Bool {
  reference = column.reference else return true
  wire = drawn.wires.get(reference.wire) else return false
  is_toward_start = reference.toward == :start
  (far, near) = if is_toward_start { (wire.start, wire.finish) } else { (wire.finish, wire.start) }
  is_well_placed = match (far.is_many, near.is_many) {
    (true, true) => holder == :link(reference.wire)
    (true, false) => false
    (false, true) => holder == :entity(near.entity)
    (false, false) => holder == :entity(near.entity)
      and if far.is_required == near.is_required { is_toward_start } else { far.is_required }
  }

  is_well_placed
    and reference.target == :entity(far.entity)
    and column.is_required == (far.is_required or far.is_many)
    and column.is_unique == not near.is_many
    and reference.on_delete == rule_at(far, near)
}

spec fn rule_at(far: End, near: End) -> Rule {
  if far.on_delete is some(chosen) and chosen is :cascade | :block { return chosen }
  if far.on_delete == :hand_over and not far.is_many and near.is_many { return :hand_over }
  if far.is_many { :cascade } else if far.is_required { :block } else { :clear }
}

// This spells out PostgreSQL's own columns, so that it doesn't share a slip in `system_columns`.
spec fn have_free_names(columns: [Column]) -> Bool {
  every at, column in columns {
    column.name is not "tableoid" | "xmin" | "cmin" | "xmax" | "cmax" | "ctid"
      and every earlier in 0..at { columns[earlier].name != column.name }
  }
}

// The column has the field's type and marks, but a boolean is never unique.
spec fn holds_field(column: Column, field: Field) -> Bool {
  column == Column {
    name: column.name,
    data_type: field.data_type,
    is_required: field.is_required,
    is_unique: field.is_unique and field.data_type != :boolean,
  }
}

// After the key comes a plain column for each field, in order, and then only references.
spec fn hold_the_fields(columns: [Column], entity: Entity) -> Bool {
  columns.size > entity.fields.size and columns[0].is_required and every at in 1..columns.size {
    column = columns[at]
    match entity.fields.get(at - 1) {
      some(field) => holds_field(column, field)
      none => column.reference is not none
    }
  }
}

// The proof goes by way of the sketch, from which a key and its references each take their type.
spec fn refers_as_drawn(column: Column, drawn: Sketch) -> Bool {
  reference = column.reference else return true
  :entity(id) = reference.target else return false
  drawn.entities.has(id) and drawn.entities[id].primary_key.data_type == column.data_type
}

spec fn is_as_drawn(derived: Table, drawn: Sketch) -> Bool {
  (every column in derived.columns { refers_as_drawn(column, drawn) }) and match derived.id {
    :entity(id) =>
      drawn.entities.has(id) and has_key_of_type(derived, drawn.entities[id].primary_key.data_type)
    :link(id) => drawn.wires.has(id) and joins_both_ends(derived.columns, drawn.wires[id])
  }
}

spec fn holding_entity(wire: Wire) -> Int? { wire.end((try referenced_side(wire)).other()).entity }

spec fn are_distinct(tables: [Table]) -> Bool {
  every later in 0..tables.size {
    every earlier in 0..later {
      tables[earlier].id != tables[later].id and tables[earlier].name != tables[later].name
    }
  }
}

// That every reference column matches its key is a claim of Schema's, which this has to prove too.
pub fn derive(drawn: Sketch) -> Schema {
  // Every many-to-many wire yields exactly one linking table, and no other wire yields any.
  claim every id, wire in drawn.wires {
    result.tables.count(it => it.id == :link(id))
      == if wire.start.is_many and wire.finish.is_many { 1 } else { 0 }
  }

  // Every other wire gets exactly one reference column, in all the tables together.
  claim every id, wire in drawn.wires {
    result.tables.sum(it => column_count(it.columns, id))
      == if wire.start.is_many and wire.finish.is_many { 2 } else { 1 }
  }

  // Every reference column has the table, the constraints and the rule that its wire asks for.
  claim every holder in result.tables {
    every column in holder.columns { is_as_marked(column, holder.id, drawn) }
  }

  // Making up the rows relies on this.
  claim result.follows(drawn)

  // No two tables can be taken for each other.
  claim are_distinct(result.tables)

  // Nor can two columns of one table.
  claim every it in result.tables { have_free_names(it.columns) }

  // Every box has a table with its key and fields, and every other table joins the ends of a wire.
  claim every id, _ in drawn.entities {
    any it in result.tables { it.id == :entity(id) }
  }

  claim every it in result.tables {
    match it.id {
      :entity(id) => drawn.entities.has(id)
        and has_key_of_type(it, drawn.entities[id].primary_key.data_type)
        and hold_the_fields(it.columns, drawn.entities[id])
      :link(id) => drawn.wires.has(id) and joins_both_ends(it.columns, drawn.wires[id])
    }
  }

  var tables = List<Table>()
  for id, entity in drawn.entities {
    invariant are_distinct(tables) and every it in tables { is_as_drawn(it, drawn) }
    invariant every it in tables { it.id is :entity(done) and not _rest.has(done) }
    invariant every done, _ in drawn.entities {
      _rest.has(done) or any it in tables { it.id == :entity(done) }
    }

    invariant every wire_id, wire in drawn.wires {
      tables.sum(it => column_count(it.columns, wire_id))
        == if holding_entity(wire) is some(holder) and not _rest.has(holder) { 1 } else { 0 }
    }

    name = names.unused(table_name(entity.name), tables.map(it => it.name))
    tables.push(Table { id: :entity(id), name, columns: entity_columns(drawn, id, entity) })
  }

  for id, wire in drawn.wires {
    invariant are_distinct(tables) and every it in tables { is_as_drawn(it, drawn) }
    invariant every done, _ in drawn.entities {
      any it in tables { it.id == :entity(done) }
    }

    invariant every it in tables {
      if it.id is :link(done) { not _rest.has(done) }
    }

    invariant every done, other in drawn.wires {
      tables.count(it => it.id == :link(done))
        == if other.is_many_to_many() and not _rest.has(done) { 1 } else { 0 }
    }

    invariant every done, other in drawn.wires {
      tables.sum(it => column_count(it.columns, done))
        == if not other.is_many_to_many() { 1 } else if _rest.has(done) { 0 } else { 2 }
    }

    if not wire.is_many_to_many() { continue }
    name = names.unused(link_name(drawn, wire), tables.map(it => it.name))
    tables.push(Table { id: :link(id), name, columns: link_columns(drawn, id, wire) })
  }

  prove every it in tables {
    if it.id is :entity(_) { have_their_own_wires(it.columns) }
  }

  Schema(tables)
}

// The end that a wire's one reference column points at. The column goes in the other end's table.
fn referenced_side(wire: Wire) -> Side? {
  claim (result is none) == (wire.start.is_many and wire.finish.is_many)

  // A column holds one value, so it can never stand for many rows.
  claim if result is some(side) { not wire.end(side).is_many }

  match (wire.start.is_many, wire.finish.is_many) {
    (true, true) => none
    (false, true) => :start
    (true, false) => :finish
    // Either would do, but only a column that points at a required end can enforce it.
    (false, false) if wire.finish.is_required and not wire.start.is_required => :finish
    (false, false) => :start
  }
}

fn entity_columns(drawn: Sketch, id: Int, entity: Entity) -> List<Column> {
  claim have_free_names(result) and hold_the_fields(result, entity) and have_their_own_wires(result)
  claim every column in result { is_as_marked(column, :entity(id), drawn) }
  claim every wire_id, wire in drawn.wires {
    column_count(result, wire_id) == if holding_entity(wire) == id { 1 } else { 0 }
  }

  claim result.size > 0 and result[0].data_type == entity.primary_key.data_type
  claim result[0].reference is none
  claim every at, column in result {
    column.is_key == (at == 0) and refers_as_drawn(column, drawn)
  }

  var columns = List<Column>()
  add_column(edit columns, key_column(entity))
  for field in entity.fields {
    invariant every column in columns { column.reference is none }

    add_column(edit columns, field_column(field))
  }

  for wire_id, wire in drawn.wires {
    invariant every done, other in drawn.wires {
      column_count(columns, done)
        == if holding_entity(other) == id and not _rest.has(done) { 1 } else { 0 }
    }

    invariant have_their_own_wires(columns) and every column in columns {
      if column.reference is some(it) { not _rest.has(it.wire) }
    }

    toward = referenced_side(wire) else continue
    if wire.end(toward.other()).entity == id {
      add_column(edit columns, reference_column(drawn, wire_id, wire, toward))
    }
  }

  columns
}

// For each of a table's fields, the present name of the reference whose name it has taken, if any.
// A reference's own name is the one that it would have if the table had no fields.
pub fn displaced_references(drawn: Sketch, home: TableId) -> List<Text?> {
  var bare = copy drawn
  table_fields.change(edit bare, home, fields => fields.clear())
  columns = columns_of(drawn, home)
  references = columns.filter(it => it.reference is not none)
  own_names = columns_of(bare, home).filter(it => it.reference is not none).map(it => it.name)
  fields = columns.filter(it => it.is_field())
  fields.map(field => own_names.find(field.name).map(at => references[at].name))
}

fn columns_of(drawn: Sketch, home: TableId) -> List<Column> {
  match home {
    :entity(id) => entity_columns(drawn, id, drawn.entities[id])
    :link(id) if drawn.wires[id].is_many_to_many() => link_columns(drawn, id, drawn.wires[id])
    :link(_) => []
  }
}

fn link_columns(drawn: Sketch, id: Int, wire: Wire) -> List<Column> {
  proved require wire.is_many_to_many() and drawn.wires.get(id) == wire
  claim every column in result { is_as_marked(column, :link(id), drawn) }
  claim every other: Int {
    column_count(result, other) == if other == id { 2 } else { 0 }
  }

  claim joins_both_ends(result, wire) and have_free_names(result)
  claim every column in result { refers_as_drawn(column, drawn) }

  var fields = List<Column>()
  for at, field in wire.link_fields {
    invariant fields.size == at and have_free_names(fields)
    invariant every done, column in fields { holds_field(column, wire.link_fields[done]) }

    add_column(edit fields, field_column(field))
  }

  // The references come first, but are named last, since a field keeps its name in a clash.
  first = with_free_name(reference_column(drawn, id, wire, :start), fields)
  second = with_free_name(reference_column(drawn, id, wire, :finish), [first] + fields)
  [first, second] + fields
}

fn add_column(edit columns: List<Column>, column: Column) {
  columns.push(with_free_name(column, columns))
}

fn with_free_name(column: Column, others: [Column]) -> Column {
  claim result == Column { ..column, name: result.name }
  claim not system_columns.has(result.name) and every it in others { it.name != result.name }

  Column { ..column, name: names.unused(column.name, system_columns + others.map(it => it.name)) }
}

fn key_column(entity: Entity) -> Column {
  Column {
    name: names.identifier(entity.primary_key.name, "id"),
    data_type: entity.primary_key.data_type,
    is_key: true,
    is_required: true,
  }
}

fn field_column(field: Field) -> Column {
  Column {
    name: names.identifier(field.name, "field"),
    data_type: field.data_type,
    is_required: field.is_required,
    is_unique: field.is_unique and field.can_be_unique(),
  }
}

fn reference_column(drawn: Sketch, id: Int, wire: Wire, toward: Side) -> Column {
  end = wire.end(toward)
  is_link = wire.is_many_to_many()
  on_delete = rule_for(wire, toward)
  Column {
    name: reference_name(drawn, wire, toward),
    data_type: drawn.entities[end.entity].primary_key.data_type,
    is_key: is_link,
    is_required: is_link or end.is_required,
    is_unique: not wire.end(toward.other()).is_many,
    reference: Reference { target: :entity(end.entity), wire: id, toward, on_delete },
  }
}

// Until someone chooses, the rule is one that loses no records. A choice to clear the reference
// only counts while the column may be empty, and one to hand over while the wire is one-to-many.
pub fn rule_for(wire: Wire, toward: Side) -> Rule {
  end = wire.end(toward)
  match end.on_delete {
    some(:cascade) => :cascade
    some(:block) => :block
    some(:hand_over) if wire.is_one_to_many() => :hand_over
    else => if wire.is_many_to_many() {
      :cascade
    } else if end.is_required {
      :block
    } else {
      :clear
    }
  }
}

fn table_name(typed: Str) -> Text {
  name = names.plural(names.identifier(typed, "record"))

  // SQLite and PostgreSQL keep these prefixes for their own tables.
  (first_word, rest) = name.cut('_')
  if first_word is "sqlite" | "pg" { "{first_word}{rest else ""}" } else { name }
}

fn link_name(drawn: Sketch, wire: Wire) -> Text {
  if not wire.link_name.is_blank() { return table_name(wire.link_name) }
  halves = [wire.start, wire.finish].map(end => table_name(drawn.entities[end.entity].name))
  names.identifier(halves.join("_"), "links")
}

// A reference is named for its role, or else its entity, and then for the key: "customer_id".
fn reference_name(drawn: Sketch, wire: Wire, toward: Side) -> Text {
  end = wire.end(toward)
  target = drawn.entities[end.entity]
  entity_name = names.identifier(target.name, "record")
  prefix = names.identifier(end.role, "{qualifier(wire, toward)}{entity_name}")
  key_name = key_column(target).name
  bare_key = key_name.strip_prefix("{entity_name}_") else key_name
  names.identifier("{prefix}_{bare_key}", "reference")
}

// The word that goes before a reference's name where that alone would mislead. In the table of
// categories, "category_id" would read as the row's own id. And two references to one box have to
// be told apart, in its link to itself and in any box that has been made of that link.
fn qualifier(wire: Wire, toward: Side) -> Str {
  if wire.end(toward).is_other { return "other_" }
  if wire.start.entity != wire.finish.entity { return "" }
  if wire.start.is_many != wire.finish.is_many { return "parent_" }
  if wire.is_many_to_many() and toward == :start { "" } else { "other_" }
}
