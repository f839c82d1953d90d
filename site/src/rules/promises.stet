// What someone who reads a preview, and then deletes the row, can count on. These claims compare
// what was shown with the rows before and after, and don't say how either is worked out.
part of impact

fn after_deleting(model: Model, picked: RowId) -> Database {
  var left = copy model.database
  _ = left.delete(picked)
  left
}

pub proof fn deleting_does_what_was_shown(model: Model, picked: RowId) {
  claim if assess(model, picked) returns impact and after_deleting(model, picked) returns left {
    if impact.is_blocked {
      identical(left, model.database)
    } else {
      // A row goes just if it was struck out, and a reference just if it was shown as cleared or
      // handed over.
      (every row in model.database.rows {
        left.rows.has(row) == (impact.fate(row) is not some(:picked | :cascade))
      })
        and every it in model.database.pointers {
          if left.rows.has(it.from) {
            left.pointers.has(it)
              == (impact.rule_at(it.from, it.column) is not some(:clear | :hand_over))
          }
        }
    }
  }
}

// In a row that stays, a cell that was shown as handed over points at its table's first row, and
// one that was shown as cleared is empty. Every other cell is as it was, even if that's empty.
pub proof fn only_marked_cells_change(model: Model, picked: RowId, row: RowId, column: Int) {
  claim if assess(model, picked) returns impact
      and after_deleting(model, picked) returns left
      and not impact.is_blocked
      and left.rows.has(row) {
    (was, now) = (model.database.target(row, column), left.target(row, column))
    match impact.rule_at(row, column) {
      some(:hand_over) => was is some(gone) and now == RowId { home: gone.home, number: 0 }
      some(:clear) => now is none
      else => now == was
    }
  }
}

// Nobody is warned about a row that in fact still has a partner.
pub proof fn stranded_rows_have_no_partner(model: Model, picked: RowId) {
  claim if assess(model, picked) returns impact and after_deleting(model, picked) returns left {
    every it in impact.stranded {
      every pointer in left.pointers { not is_partner(pointer, it) }
    }
  }
}

// An order that must have a customer is never left without one.
pub proof fn required_references_stay_filled(model: Model, picked: RowId) {
  claim if after_deleting(model, picked) returns left {
    every it in model.database.pointers {
      if left.rows.has(it.from)
          and model.schema.column_at(it.from.home, it.column)?.is_required == true {
        left.target(it.from, it.column) is some(now)
          and left.rows.has(now)
          and (now == it.to or (it.on_delete == :hand_over and not left.rows.has(it.to)))
      }
    }
  }
}

// A wire's panel promises to block, clear or hand over, with no exception, where no cascade leads
// to the table that has its column. No deletion takes a row of such a table along.
pub proof fn cascades_take_no_other_tables_rows(model: Model, picked: RowId) {
  claim if model.schema.cascades_from(picked.home) returns reached
      and assess(model, picked) returns impact {
    every row: RowId {
      if impact.fate(row) == :cascade { reached.has(row.home) }
    }
  }

  reached_tables = model.schema.cascades_from(picked.home)
  prove every it in model.database.pointers {
    if it.on_delete == :cascade and (it.to.home == picked.home or reached_tables.has(it.to.home)) {
      reached_tables.has(it.from.home)
    }
  } by {
    has_a_foreign_key(model, it)
  }

  preview = model.database.preview(picked)
  stay_in_their_tables(model, preview.vanishing, reached_tables, preview.vanishing.size)
}
