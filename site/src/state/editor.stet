// The sketch that's open, the row that's picked, and what's derived from them.
import ../rules/database { RowId }
import ../rules/examples { Example }
import ../rules/impact { Fate }
import ../rules/model { Model }

var seed = 0

// A first visit opens on a deletion, to show what the page is for.
var picked: RowId? = RowId { home: :entity(0), number: 0 }

pub live current = Model(Example.shop.sketch(), @seed)
pub live preview = @picked.map(row => impact.assess(@current, row))
pub live is_blocked = @preview?.is_blocked else false

pub fn fate_of(row: RowId) -> Fate? { (try @preview).fate(row) }

pub fn toggle_pick(row: RowId) {
  @picked = if @picked == row { none } else { row }
}

pub fn shuffle_rows() { @seed += 1 }
