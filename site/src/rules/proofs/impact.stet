part of impact

// The effects have all that the preview found and nothing else, and the blockers come last.
spec fn tell_of(effects: [Effect], preview: Preview) -> Bool {
  are_true = every effect in effects {
    via = effect.via
    preview.vanishing.has(via.from) == (via.on_delete == :cascade)
      and preview.cleared.has(via) == (via.on_delete == :clear)
      and preview.blockers.has(via) == (via.on_delete == :block)
  }

  are_complete = (every at in 1..preview.vanishing.size {
    any it in effects { it.via.from == preview.vanishing[at] }
  })
    and (every pointer in preview.cleared {
      any it in effects { it.via == pointer }
    })
    and (every pointer in preview.blockers {
      any it in effects { it.via == pointer }
    })

  are_in_order = every later, effect in effects {
    every earlier in 0..later {
      if effects[earlier].via.on_delete == :block { effect.via.on_delete == :block }
    }
  }

  are_true and are_complete and are_in_order
}

proof fn has_its_fate(found: Impact, preview: Preview, row: RowId) {
  require preview.vanishing.first() == found.picked and tell_of(found.effects, preview)
  claim found.fate(row) == fate_in(preview, row)
}
