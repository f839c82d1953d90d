// The sketch that's open, the row that's picked, and what's derived from them.
import extra/undo { History }
import ../rules/database { RowId }
import ../rules/examples { Example }
import ../rules/impact { Fate }
import ../rules/model { Model }
import ../rules/sketch { Sketch }

// All that Undo brings back.
data Work { drawn: Sketch, seed: Int = 0, deleted: List<RowId> = [] }

var work = Work { drawn: Example.shop.sketch() }
pub var history = History<Work>.new(200)

// A first visit opens on a deletion, to show what the page is for.
var picked: RowId? = RowId { home: :entity(0), number: 0 }

pub live current = Model(@work.drawn, @work.seed, @work.deleted)
pub live preview = @picked.map(row => impact.assess(@current, row))
pub live is_blocked = @preview?.is_blocked else false
pub live has_deleted_rows = not @work.deleted.is_empty()

fn commit(take next: Work) {
  if next == @work { return }
  @history.record(@work)
  @work = next
  settle()
}

// This follows every change to the work.
fn settle() {
  if @picked is some(row) and not @current.database.rows.has(row) { @picked = none }
}

pub fn step_back() {
  if @history.undo(edit @work) { settle() }
}

pub fn step_forward() {
  if @history.redo(edit @work) { settle() }
}

pub fn fate_of(row: RowId) -> Fate? { (try @preview).fate(row) }

pub fn toggle_pick(row: RowId) {
  @picked = if @picked == row { none } else { row }
}

pub fn delete_picked() {
  row = @picked else return
  if not @is_blocked { commit(Work { ..@work, deleted: @work.deleted + [row] }) }
}

pub fn restore_rows() { commit(Work { ..@work, deleted: [] }) }
pub fn shuffle_rows() { commit(Work { drawn: @work.drawn, seed: @work.seed + 1 }) }
