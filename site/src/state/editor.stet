// The sketch that's open, the row that's picked, and what's derived from them.
import extra/undo { History }
import ../rules/database { RowId }
import ../rules/impact { Fate, assess }
import ../rules/layout
import ../rules/model { Model }
import ../rules/schema { TableId }
import ../rules/sketch { End, Side, Sketch }
import ../rules/table_fields
import ./guessing { FieldChange, Guesses, no_guesses }
import ./saving

// All that Undo brings back.
data Work { drawn: Sketch, seed: Int = 0, deleted: List<RowId> = [], guesses: Guesses = no_guesses }

pub type Selection = entity(Int) | wire(Int)

// An element that stands for a box or a wire has this as its `data-stands-for`.
pub fn Selection.token(self) -> Text {
  match self {
    :entity(id) => "box-{id}"
    :wire(id) => "wire-{id}"
  }
}

live kept = saving.keeper(on.outside_change: follow_other_tab())
pub live is_explaining_refusal = @kept.is_explaining_refusal

var work = Work { drawn: @kept.sketch }
pub var history = History<Work>.new(200)

// The text field or the table in which a key made the latest change. More keys there join that
// step.
var latest_source: Text? = none

pub var selection: Selection? = none

// A first visit opens on a deletion, to show what the page is for.
var picked: RowId? = if @kept.is_first_visit { RowId { home: :entity(0), number: 0 } } else { none }

pub live current = Model(@work.drawn, @work.seed, @work.deleted)
pub live placed = layout.arrange(@current.sketch, @current.schema)

// What deleting the picked row would do.
pub live impact = @picked.map(row => assess(@current, row))
pub live is_blocked = @impact?.is_blocked else false

pub live has_deleted_rows = not @work.deleted.is_empty()

// The history is dropped, since Undo would erase what the other tab did.
fn follow_other_tab() {
  @work = Work { drawn: @kept.sketch }
  @history.clear()
  settle()
}

// This comes before any change to the sketch, since a tab that was frozen can miss another's save.
pub fn catch_up() { @kept.read_again() }

fn commit(take next: Work, source: Text? = none) {
  if next == @work { return }
  if source is none or source != @latest_source { @history.record(@work) }
  @work = next
  settle()
  @latest_source = source
}

// This follows every change to the work.
fn settle() {
  @kept.save(@work.drawn)
  if @picked is some(row) and not @current.database.rows.has(row) { @picked = none }
  if @selection is some(:entity(id)) and not @work.drawn.entities.has(id) { @selection = none }
  if @selection is some(:wire(id)) and not @work.drawn.wires.has(id) { @selection = none }
  @latest_source = none
}

pub fn change<T: Owned>(make: fn(edit Sketch) -> T, source: Text? = none) -> T {
  change_work(next => make(edit next.drawn), source)
}

pub fn change_fields(home: TableId, wanted: FieldChange, source: Text? = none) {
  change_work(
    next => table_fields.change(edit next.drawn, home, it => next.guesses.apply(wanted, edit it)),
    source,
  )
}

// This changes nothing that shows, so it's no step for Undo.
pub fn stop_guessing(at: Int) { @work.guesses.stop(at) }

// If the change makes the sample rows differ, they're made up afresh, with none deleted.
fn change_work<T: Owned>(make: fn(edit Work) -> T, source: Text?) -> T {
  catch_up()
  if @work.guesses.have_ended() { @work.guesses = Guesses() }
  var next = copy @work
  made = make(edit next)
  if @has_deleted_rows
      and Model(next.drawn, next.seed).database != Model(@work.drawn, next.seed).database {
    next.deleted = []
  }

  commit(next, source)
  made
}

pub fn replace_sketch(take drawn: Sketch) {
  catch_up()
  @picked = none
  @selection = none
  commit(Work { drawn })
}

pub fn change_end(wire: Int, side: Side, make: fn(edit End), source: Text? = none) {
  change(drawn => drawn.change_wire(wire, it => make(edit it.end(side))), source)
}

pub fn select(chosen: Selection?) {
  // The panel may have been scrolled down to a linking table.
  if @selection is some(:wire(_)) { Window.scroll("details", 0, 0) }
  if chosen != @selection { guessing.end_visit() }
  @selection = chosen
  @latest_source = none
}

pub fn remove_selected() {
  match @selection {
    some(:entity(id)) => change(drawn => drawn.remove_entity(id))
    some(:wire(id)) => change(drawn => drawn.remove_wire(id))
    none => {}
  }
}

pub fn step_back() {
  catch_up()
  if @history.undo(edit @work) { settle() }
}

pub fn step_forward() {
  catch_up()
  if @history.redo(edit @work) { settle() }
}

pub fn fate_of(row: RowId) -> Fate? { (try @impact).fate(row) }

pub fn toggle_pick(row: RowId) {
  @picked = if @picked == row { none } else { row }
  select(none)
}

pub fn delete_picked() {
  row = @picked else return
  if not @is_blocked { commit(Work { ..@work, deleted: @work.deleted + [row] }) }
}

pub fn restore_rows() { commit(Work { ..@work, deleted: [] }) }
pub fn shuffle_rows() { commit(Work { ..@work, seed: @work.seed + 1, deleted: [] }) }
