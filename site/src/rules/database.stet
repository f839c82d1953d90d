// Rows and the references between them, which is all that a deletion needs to know.
import ./schema { ForeignKey, Schema, TableId }
import ./sketch { Rule }

pub data RowId { home: TableId, number: Int }

// A filled cell in a reference column. An empty cell has no pointer.
pub data Pointer { from: RowId, column: Int, to: RowId, on_delete: Rule }

// The row that others are handed over to. It's the table's first made-up one, even once that has
// been deleted, since a column's default can't move on to the next.
pub fn stand_in_of(home: TableId) -> RowId { RowId { home, number: 0 } }

pub fn Pointer.at_stand_in(self) -> Pointer { Pointer { ..self, to: stand_in_of(@to.home) } }

// Each pointer belongs to a reference column, and has that column's target and rule.
pub spec fn fit_their_columns(pointers: [Pointer], derived: Schema) -> Bool {
  every pointer in pointers {
    derived.column_at(pointer.from.home, pointer.column)?.reference is some(reference)
      and pointer.to.home == reference.target
      and pointer.on_delete == reference.on_delete
  }
}

pub spec fn fills(stored: Database, foreign_key: ForeignKey) -> Bool {
  every row in stored.rows {
    if row.home == foreign_key.holder {
      any it in stored.pointers { it.from == row and it.column == foreign_key.position }
    }
  }
}

pub spec fn fills_required_columns(stored: Database, derived: Schema) -> Bool {
  every it: ForeignKey {
    if derived.has_foreign_key(it) and it.column.is_required { fills(stored, it) }
  }
}

pub type Database { pub readonly rows: List<RowId>, pub readonly pointers: List<Pointer> }
  // No row points at a missing one.
  claim every pointer in @pointers { @rows.has(pointer.from) and @rows.has(pointer.to) }
  // A cell holds one pointer, so none can block or cascade unseen.
  claim every one in @pointers {
    every other in @pointers {
      if one.from == other.from and one.column == other.column { one == other }
    }
  }

pub fn Database.new(take rows: List<RowId>) -> Database { Database { rows, pointers: [] } }

pub fn Database.point(edit self, pointer: Pointer) {
  require @rows.has(pointer.from) and @rows.has(pointer.to)
  proved require every it in @pointers { it.from != pointer.from or it.column != pointer.column }

  @pointers.push(pointer)
}

pub fn Database.rows_of(self, home: TableId) -> List<RowId> {
  @rows.filter(row => row.home == home)
}

pub fn Database.target(self, row: RowId, column: Int) -> RowId? {
  @pointers.first_where(pointer => pointer.from == row and pointer.column == column)?.to
}

// What deleting one row comes to. `vanishing` begins with that row, and the nearest come next.
// The pointers are as they stand before the deletion.
pub data Preview {
  vanishing: List<RowId>,
  handed_over: List<Pointer>,
  cleared: List<Pointer>,
  blockers: List<Pointer>,
}

pub fn Preview.is_blocked(self) -> Bool { not @blockers.is_empty() }

// Every row that cascades from one of these `rows` is vanishing.
spec fn are_followed(rows: [RowId], pointers: [Pointer], vanishing: [RowId]) -> Bool {
  every pointer in pointers {
    if pointer.on_delete == :cascade and rows.has(pointer.to) { vanishing.has(pointer.from) }
  }
}

// Each row but the first cascades from an earlier one, so a chain leads from it back to the first.
pub spec fn takes_no_others(vanishing: [RowId], pointers: [Pointer]) -> Bool {
  every at in 1..vanishing.size {
    any pointer in pointers {
      pointer.on_delete == :cascade
        and pointer.from == vanishing[at]
        and vanishing[..at].has(pointer.to)
    }
  }
}

// This never grows, so the search ends even if the references make a ring.
spec fn most_to_find(found: [RowId], pointers: [Pointer]) -> Int {
  found.size + pointers.count(pointer => not found.has(pointer.from))
}

fn follow_cascades(pointers: [Pointer], picked: RowId) -> List<RowId> {
  claim terminates
  claim result.first() == picked
  claim are_followed(result, pointers, result) and takes_no_others(result, pointers)

  var found: List<RowId> = [picked], next = 0
  while next < found.size {
    // Each row found so far leads back to the picked one.
    invariant 0 <= next <= found.size
      and found.first() == picked
      and takes_no_others(found, pointers)

    // The rows before `next` are done with.
    invariant are_followed(found[..next], pointers, found)
    decreases most_to_find(found, pointers) - next

    spec most = most_to_find(found, pointers)
    row = found[next]
    for at, pointer in pointers {
      invariant most_to_find(found, pointers) <= most

      // `row` is done with, as far as the pointers before this one go.
      invariant are_followed(found[..next], pointers, found)
        and are_followed([row], pointers[..at], found)

      if pointer.on_delete == :cascade and pointer.to == row and not found.has(pointer.from) {
        found.push(pointer.from)
      }
    }

    next += 1
  }

  found
}

pub fn Database.preview(self, picked: RowId) -> Preview {
  claim result.vanishing.first() == picked
  claim are_followed(result.vanishing, @pointers, result.vanishing)
  claim takes_no_others(result.vanishing, @pointers)

  // A row that vanishes anyway doesn't block, lose anything or get handed over. One that has no
  // stand-in to go to blocks.
  claim every pointer: Pointer {
    is_cut = @pointers.has(pointer)
      and result.vanishing.has(pointer.to)
      and not result.vanishing.has(pointer.from)
    first = RowId { home: pointer.to.home, number: 0 }
    has_stand_in = @rows.has(first) and not result.vanishing.has(first)
    is_to_hand_over = is_cut and pointer.on_delete == :hand_over
    result.blockers.has(pointer)
        == ((is_cut and pointer.on_delete == :block) or (is_to_hand_over and not has_stand_in))
      and result.handed_over.has(pointer) == (is_to_hand_over and has_stand_in)
      and result.cleared.has(pointer) == (is_cut and pointer.on_delete == :clear)
  }

  vanishing = follow_cascades(@pointers, picked)
  cut = @pointers.filter(pointer => vanishing.has(pointer.to) and not vanishing.has(pointer.from))
  Preview {
    vanishing,
    handed_over: cut.filter(pointer => @outcome(pointer, vanishing) == :hand_over),
    cleared: cut.filter(pointer => @outcome(pointer, vanishing) == :clear),
    blockers: cut.filter(pointer => @outcome(pointer, vanishing) == :block),
  }
}

// A row that was handed to a stand-in which isn't left would point at a missing one, so it blocks.
fn Database.outcome(self, pointer: Pointer, vanishing: [RowId]) -> Rule {
  if pointer.on_delete != :hand_over { return pointer.on_delete }
  stand_in = stand_in_of(pointer.to.home)
  if @rows.has(stand_in) and not vanishing.has(stand_in) { :hand_over } else { :block }
}

// Does just what the preview shows. Returns false, and changes nothing, if that's blocked.
pub fn Database.delete(edit self, picked: RowId) -> Bool {
  spec old_preview = old @preview(picked)
  claim result == old_preview.blockers.is_empty()
  claim if not result { identical(self, old self) }
  claim if result {
    @rows == (old @rows).filter(row => not old_preview.vanishing.has(row))
  }

  claim if result {
    every pointer: Pointer {
      @pointers.has(pointer)
        == (((old @pointers).has(pointer)
            and @rows.has(pointer.from)
            and not old_preview.cleared.has(pointer)
            and not old_preview.handed_over.has(pointer))
          or any was in old_preview.handed_over {
            pointer == Pointer { ..was, to: RowId { ..was.to, number: 0 } }
          })
    }
  }

  // Whatever the preview says, a row that stays never loses a reference that it has to keep.
  claim every pointer in old @pointers {
    if @rows.has(pointer.from) and pointer.on_delete != :clear {
      @pointers.has(pointer)
        or (pointer.on_delete == :hand_over
          and not @rows.has(pointer.to)
          and @pointers.has(pointer.at_stand_in()))
    }
  }

  preview = @preview(picked)
  if preview.is_blocked() { return false }
  @rows.retain(row => not preview.vanishing.has(row))
  @pointers = @pointers
    .filter(it => not preview.vanishing.has(it.from) and not preview.cleared.has(it))
    .map(it => if preview.handed_over.has(it) { it.at_stand_in() } else { it })
  true
}
