// A new field's type follows its name, until someone chooses a type or leaves the panel. Fields are
// known by their positions, so they're added and removed here, where those are kept right.
import ../rules/sketch { Field }
import ../rules/table_fields

// The fields whose types follow their names. Undo brings this back, since it can move the fields.
pub type Guesses { visit: Int, positions: List<Int> }

pub const no_guesses = Guesses { visit: 0, positions: [] }

// Visits to a panel are counted, so that the guesses of an earlier one stay ended after an Undo.
var present_visit = 0

pub fn end_visit() { @present_visit += 1 }

pub fn Guesses.new() -> Guesses { Guesses { visit: @present_visit, positions: [] } }

pub fn Guesses.have_ended(self) -> Bool { @visit != guessing.present_visit }

pub fn Guesses.stop(edit self, at: Int) { @positions.retain(it => it != at) }

pub type FieldChange = add | rename(at: Int, name: Text) | remove(at: Int)

pub fn Guesses.apply(edit self, change: FieldChange, edit fields: List<Field>) {
  match change {
    :add => {
      @positions.push(fields.size)
      fields.push(Field { name: "" })
    }
    :rename(at, name) => {
      fields[at].name = name
      if @positions.has(at) { fields[at].data_type = table_fields.guess_type(name) }
    }
    :remove(at) => {
      _ = fields.remove(at)
      @stop(at)
      @positions = @positions.map(it => if it > at { it - 1 } else { it })
    }
  }
}
