// A schema is the tables, columns and keys that a sketch comes to.
import ./sketch { DataType, Rule, Side, Sketch }

// What a table was derived from: an entity, or a many-to-many wire.
pub type TableId = entity(Int) | link(wire: Int)

pub data Reference {
  target: TableId,
  wire: Int,
  toward: Side,  // The end of the wire that it points at.
  on_delete: Rule,
}

// A deletion is never told to empty a column that must have a value, or to hand rows over in one
// whose values have to differ.
pub data Column {
  name: Text,
  data_type: DataType,
  is_key: Bool = false,
  is_required: Bool = false,
  is_unique: Bool = false,
  reference: Reference? = none,
}
  where not (is_required and reference is some(Reference { on_delete: :clear, .. }))
    and not ((is_unique or is_key) and reference is some(Reference { on_delete: :hand_over, .. }))

pub fn Column.is_field(self) -> Bool { not @is_key and @reference is none }

pub data Table { id: TableId, name: Text, columns: List<Column> }

pub type Schema { pub readonly tables: List<Table> }
  // Every reference column matches the key that it points to.
  claim match_their_keys(@tables)
  claim have_their_own_ids(@tables)

// Whether this table's whole key is its first column, and holds values of the given type.
pub spec fn has_key_of_type(target: Table, data_type: DataType) -> Bool {
  target.columns.size > 0
    and target.columns[0].data_type == data_type
    and target.columns[0].reference is none
    and every at, column in target.columns { column.is_key == (at == 0) }
}

pub spec fn matches_its_key(column: Column, tables: [Table]) -> Bool {
  reference = column.reference else return true
  any target in tables {
    target.id == reference.target and has_key_of_type(target, column.data_type)
  }
}

pub spec fn match_their_keys(tables: [Table]) -> Bool {
  every holder in tables {
    every column in holder.columns { matches_its_key(column, tables) }
  }
}

pub spec fn have_their_own_ids(tables: [Table]) -> Bool {
  every later, it in tables {
    every earlier in 0..later { tables[earlier].id != it.id }
  }
}

pub fn Schema.new(take tables: List<Table>) -> Schema {
  proved require have_their_own_ids(tables) and match_their_keys(tables)

  Schema { tables }
}

pub spec fn Schema.column_at(self, holder: TableId, position: Int) -> Column? {
  (try @tables.first_where(it => it.id == holder)).columns.get(position)
}

pub fn Schema.get(self, id: TableId) -> read Table {
  @tables.first_where(other => other.id == id) else panic("the id is from another schema")
}

// The column that references point at. Nothing points at a linking table, whose key has two.
pub fn Table.key_column(self) -> read Column { @columns[0] }

// A reference column, with its place in its table.
pub data ForeignKey { holder: TableId, position: Int, column: Column, reference: Reference }

pub spec fn Schema.has_foreign_key(self, found: ForeignKey) -> Bool {
  @column_at(found.holder, found.position) == found.column
    and found.column.reference == found.reference
}

// Each reference column is a drawn wire's, and only a wire's own linking table has two of them.
pub spec fn Schema.follows(self, drawn: Sketch) -> Bool {
  every it: ForeignKey {
    if @has_foreign_key(it) {
      drawn.wires.has(it.reference.wire) and it.reference.target is :entity(_) and match it.holder {
        :link(wire) => wire == it.reference.wire and not it.column.is_unique
        :entity(_) => every other: ForeignKey {
          if @has_foreign_key(other) and other.reference.wire == it.reference.wire { other == it }
        }
      }
    }
  }
}

pub spec fn are_in_different_columns(found: [ForeignKey]) -> Bool {
  every later, it in found {
    every earlier in 0..later {
      found[earlier].holder != it.holder or found[earlier].position != it.position
    }
  }
}

pub fn Table.foreign_keys(self) -> List<ForeignKey> {
  claim are_in_different_columns(result)
  claim every it: ForeignKey {
    result.has(it)
      == (it.holder == @id
        and @columns.get(it.position) == it.column
        and it.column.reference == it.reference)
  }

  var found = List<ForeignKey>()
  for position, column in @columns {
    reference = column.reference else continue
    found.push(ForeignKey { holder: @id, position, column, reference })
  }

  found
}

pub fn Schema.foreign_keys(self) -> List<ForeignKey> {
  claim every it: ForeignKey { result.has(it) == @has_foreign_key(it) }
  claim are_in_different_columns(result)

  @tables.flat_map(holder => holder.foreign_keys())
}

pub fn Schema.foreign_keys_of(self, wire: Int) -> List<ForeignKey> {
  claim are_in_different_columns(result)

  @foreign_keys().filter(found => found.reference.wire == wire)
}

pub fn Schema.has_rule(self, rule: Rule) -> Bool {
  @tables.any(it => it.columns.any(column => column.reference?.on_delete == rule))
}

// The tables that a chain of one or more cascading references leads to. They include `start` only
// if a chain comes back to it.
pub fn Schema.cascades_from(self, start: TableId) -> Set<TableId> {
  claim every it: ForeignKey {
    if @has_foreign_key(it)
        and it.reference.on_delete == :cascade
        and (it.reference.target == start or result.has(it.reference.target)) {
      result.has(it.holder)
    }
  }

  cascades = @foreign_keys().filter(it => it.reference.on_delete == :cascade)
  var reached = Set<TableId>()
  loop {
    next = cascades.first_where(it => {
      (it.reference.target == start or reached.has(it.reference.target))
        and not reached.has(it.holder)
    }) else return reached

    reached.add(next.holder)
  }
}
