part of derive

proof fn has_its_column(derived: Schema, id: Int) {
  require derived.tables.sum(it => column_count(it.columns, id)) > 0
  claim any it: ForeignKey { derived.has_foreign_key(it) and it.reference.wire == id }

  prove every holder in derived.tables {
    every position, column in holder.columns {
      if column.reference is some(reference) {
        derived.has_foreign_key(ForeignKey { holder: holder.id, position, column, reference })
      }
    }
  }
}

pub proof fn follows_its_wire(drawn: Sketch, it: ForeignKey) {
  claim if derive(drawn) returns derived and derived.has_foreign_key(it) {
    is_as_marked(it.column, it.holder, drawn) and refers_as_drawn(it.column, drawn)
  }
}

pub proof fn makes_a_reference(drawn: Sketch, id: Int) {
  require drawn.wires.has(id)
  claim if derive(drawn) returns derived {
    any it: ForeignKey {
      derived.has_foreign_key(it)
        and it.reference.wire == id
        and is_as_marked(it.column, it.holder, drawn)
        and refers_as_drawn(it.column, drawn)
    }
  }

  tables = derive(drawn)
  has_its_column(tables, id)
  prove every it: ForeignKey {
    if tables.has_foreign_key(it) {
      is_as_marked(it.column, it.holder, drawn) and refers_as_drawn(it.column, drawn)
    }
  } by {
    follows_its_wire(drawn, it)
  }
}
