part of impact

// The effects have all that the preview found and nothing else, and end with the weightiest.
spec fn tell_of(effects: [Effect], preview: Preview) -> Bool {
  are_true = every effect in effects {
    via = effect.via
    preview.vanishing.has(via.from) == (effect.rule == :cascade)
      and preview.handed_over.has(via) == (effect.rule == :hand_over)
      and preview.cleared.has(via) == (effect.rule == :clear)
      and preview.blockers.has(via) == (effect.rule == :block)
  }

  are_complete = (every at in 1..preview.vanishing.size {
    any it in effects { it.via.from == preview.vanishing[at] }
  })
    and (every pointer in preview.handed_over {
      any it in effects { it.via == pointer }
    })
    and (every pointer in preview.cleared {
      any it in effects { it.via == pointer }
    })
    and (every pointer in preview.blockers {
      any it in effects { it.via == pointer }
    })

  are_in_order = every later, effect in effects {
    every earlier in 0..later {
      (if effects[earlier].rule == :block { effect.rule == :block })
        and if effects[earlier].rule == :clear { effect.rule is :clear | :block }
    }
  }

  are_true and are_complete and are_in_order
}

proof fn has_its_fate(impact: Impact, preview: Preview, row: RowId) {
  require preview.vanishing.first() == impact.picked and tell_of(impact.effects, preview)
  claim impact.fate(row) == fate_in(preview, row)
}

// Each row but the first cascades from an earlier one, whose table is the first's or is `reached`.
proof fn stay_in_their_tables(model: Model, vanishing: [RowId], reached: Set<TableId>, count: Int) {
  require 1 <= count <= vanishing.size and takes_no_others(vanishing, model.database.pointers)
  require every it in model.database.pointers {
    if it.on_delete == :cascade and (it.to.home == vanishing[0].home or reached.has(it.to.home)) {
      reached.has(it.from.home)
    }
  }

  claim every at in 1..count { reached.has(vanishing[at].home) }

  if count > 1 { stay_in_their_tables(model, vanishing, reached, count - 1) }
}

proof fn has_a_foreign_key(model: Model, pointer: Pointer) {
  require model.database.pointers.has(pointer)
  claim any it: ForeignKey {
    model.schema.has_foreign_key(it)
      and it.holder == pointer.from.home
      and it.reference.target == pointer.to.home
      and it.reference.on_delete == pointer.on_delete
  }

  (holder, position) = (pointer.from.home, pointer.column)
  if model.schema.column_at(holder, position) is some(column)
      and column.reference is some(reference) {
    prove model.schema.has_foreign_key(ForeignKey { holder, position, column, reference })
  }
}
