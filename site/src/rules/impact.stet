// Works out what a previewed deletion does to each row, and by way of which reference. wording.stet
// puts that into English.
import ./database { Database, Pointer, Preview, RowId, stand_in_of, takes_no_others }
import ./model { Model }
import ./samples
import ./schema { ForeignKey, TableId }
import ./sketch { Rule, Side }

part promises
part proofs/impact

// The deletion reaches the row `via.from`, which then follows `rule`. That's the reference's own,
// except that a row with no stand-in to be handed to blocks.
pub data Effect { via: Pointer, rule: Rule, steps_away: Int }

// A row that stays, but loses the last partner that a required end says it needs. No reference
// column can stop that, since it's the partners that hold the references.
pub data Stranded { row: RowId, foreign_key: ForeignKey }

pub data Impact { picked: RowId, is_blocked: Bool, effects: List<Effect>, stranded: List<Stranded> }

pub type Fate = picked | cascade | clear | block | hand_over

pub table Fate.under(rule: Rule) -> Fate {
  :cascade   => :cascade
  :clear     => :clear
  :block     => :block
  :hand_over => :hand_over
}

spec fn fate_in(preview: Preview, row: RowId) -> Fate? {
  if preview.vanishing.first() == row { return :picked }
  if preview.vanishing.has(row) { return :cascade }
  if preview.blockers.any(it => it.from == row) { return :block }
  if preview.cleared.any(it => it.from == row) { return :clear }
  if preview.handed_over.any(it => it.from == row) { :hand_over } else { none }
}

spec fn is_partner(pointer: Pointer, of: Stranded) -> Bool {
  pointer.to == of.row
    and pointer.from.home == of.foreign_key.holder
    and pointer.column == of.foreign_key.position
}

// The row stays, its wire says that it needs a partner, all of those that it had are gone, and it
// isn't handed another.
spec fn is_stranded(it: Stranded, model: Model, preview: Preview) -> Bool {
  (reference, gone) = (it.foreign_key.reference, preview.vanishing)
  wire = model.sketch.wires.get(reference.wire) else return false
  partners_end = if reference.toward == :start { wire.finish } else { wire.start }
  model.schema.has_foreign_key(it.foreign_key)
    and partners_end.is_required
    and not gone.has(it.row)
    and model.database.pointers.any(pointer => is_partner(pointer, it))
    and model.database.pointers.all(
      pointer => gone.has(pointer.from) or not is_partner(pointer, it)
    )
    and not preview.handed_over.any(pointer => is_partner(pointer.at_stand_in(), it))
}

pub fn assess(model: Model, picked: RowId) -> Impact {
  spec true_preview = model.database.preview(picked)
  claim result.picked == picked and result.is_blocked == not true_preview.blockers.is_empty()

  // The fates that are shown are the preview's.
  claim every row: RowId { result.fate(row) == fate_in(true_preview, row) }

  // So are the cells that are marked as cleared, as blocking or as handed over.
  claim every pointer in model.database.pointers {
    rule = result.rule_at(pointer.from, pointer.column)
    (rule == :clear) == true_preview.cleared.has(pointer)
      and (rule == :block) == true_preview.blockers.has(pointer)
      and (rule == :hand_over) == true_preview.handed_over.has(pointer)
  }

  // Each cause that's given is a real reference to a row that would go.
  claim every effect in result.effects {
    model.database.pointers.has(effect.via) and true_preview.vanishing.has(effect.via.to)
  }

  // There's a warning for every row that would be stranded, on any kind of wire, and for no other.
  claim every it: Stranded {
    result.stranded.has(it)
      == (true_preview.blockers.is_empty() and is_stranded(it, model, true_preview))
  }

  preview = model.database.preview(picked)
  effects = effects_of(model, preview)
  impact = Impact {
    picked,
    is_blocked: preview.is_blocked(),
    effects,
    stranded: find_stranded(model, preview),
  }

  prove every row: RowId { impact.fate(row) == fate_in(preview, row) } by {
    has_its_fate(impact, preview, row)
  }

  impact
}

fn effects_of(model: Model, preview: Preview) -> List<Effect> {
  proved require every it in preview.cleared {
    it.on_delete == :clear and not preview.vanishing.has(it.from)
  }

  proved require every it in preview.blockers {
    it.on_delete is :block | :hand_over and not preview.vanishing.has(it.from)
  }

  proved require every it in preview.handed_over {
    it.on_delete == :hand_over
      and not preview.vanishing.has(it.from)
      and not preview.blockers.has(it)
  }

  claim tell_of(result, preview)
  claim every it in result {
    if it.rule == :cascade {
      model.database.pointers.has(it.via) and preview.vanishing.has(it.via.to)
    }
  }

  followed = causes(model, preview).map(it => (it, Rule.cascade))
    + preview.handed_over.map(it => (it, Rule.hand_over))
    + preview.cleared.map(it => (it, Rule.clear))
    + preview.blockers.map(it => (it, Rule.block))
  effects = with_steps(followed, preview.vanishing[0])

  // The rows that are taken along come first, in order.
  prove every at in 1..preview.vanishing.size { effects[at - 1].via.from == preview.vanishing[at] }
  effects
}

fn with_steps(followed: [(Pointer, Rule)], picked: RowId) -> List<Effect> {
  claim result.size == followed.size
    and every at, effect in result { (effect.via, effect.rule) == followed[at] }

  var steps = Map<RowId, Int>(), effects = List<Effect>()
  steps[picked] = 0
  for (via, rule) in followed {
    steps_away = steps[via.to] + 1
    if rule == :cascade { steps[via.from] = steps_away }
    effects.push(Effect { via, rule, steps_away })
  }

  effects
}

// One reference for each row that's taken along. Of several, it's the one nearest the picked row.
fn causes(model: Model, preview: Preview) -> List<Pointer> {
  claim result.size == preview.vanishing.size - 1
  claim every at, it in result {
    model.database.pointers.has(it)
      and it.on_delete == :cascade
      and it.from == preview.vanishing[at + 1]
      and preview.vanishing.has(it.to)
  }

  cascades =
    model.database.pointers.filter(it => it.on_delete == :cascade and preview.vanishing.has(it.to))
  nearest_first = cascades.sorted_by(it => preview.vanishing.find(it.to) else never)
  preview.vanishing[1..].map(row => nearest_first.first_where(it => it.from == row) else never)
}

fn is_in(pointer: Pointer, foreign_key: ForeignKey) -> Bool {
  pointer.from.home == foreign_key.holder and pointer.column == foreign_key.position
}

fn find_stranded(model: Model, preview: Preview) -> List<Stranded> {
  claim every it: Stranded {
    result.has(it) == (preview.blockers.is_empty() and is_stranded(it, model, preview))
  }

  if preview.is_blocked() { return [] }
  foreign_keys = model.schema.foreign_keys()
  var found = List<Stranded>()
  for at, foreign_key in foreign_keys {
    invariant every it: Stranded {
      found.has(it) == (foreign_keys[..at].has(it.foreign_key) and is_stranded(it, model, preview))
    }

    found.append(stranded_along(foreign_key, model, preview))
  }

  found
}

fn stranded_along(foreign_key: ForeignKey, model: Model, preview: Preview) -> List<Stranded> {
  proved require model.schema.has_foreign_key(foreign_key)
  claim every it: Stranded {
    result.has(it) == (it.foreign_key == foreign_key and is_stranded(it, model, preview))
  }

  if not samples.needs_every_target(model.sketch, foreign_key) { return [] }
  gone = preview.vanishing
  rows = model.database.rows_of(foreign_key.reference.target)
    .filter(row => not gone.has(row) and loses_all(row, foreign_key, model.database.pointers, gone))
    .filter(
      row => not preview.handed_over.any(
        it => is_in(it, foreign_key) and it.at_stand_in().to == row
      )
    )

  // A stranded row had a partner, so it's a row of the table that the partner points at.
  prove every row: RowId {
    if is_stranded(Stranded { row, foreign_key }, model, preview) { rows.has(row) }
  }

  rows.map(row => Stranded { row, foreign_key })
}

fn loses_all(row: RowId, foreign_key: ForeignKey, pointers: [Pointer], gone: [RowId]) -> Bool {
  pointers.any(it => it.to == row and is_in(it, foreign_key))
    and not pointers.any(it => it.to == row and is_in(it, foreign_key) and not gone.has(it.from))
}

// Blocking outranks being cleared, and that outranks being handed over, since each comes later.
pub fn Impact.effect_on(self, row: RowId) -> Effect? {
  @effects.last_where(effect => effect.via.from == row)
}

pub fn Impact.fate(self, row: RowId) -> Fate? {
  if row == @picked { :picked } else { Fate.under((try @effect_on(row)).rule) }
}

// The rule by which the deletion comes through this cell, if it does.
pub fn Impact.rule_at(self, row: RowId, column: Int) -> Rule? {
  @effects.first_where(it => it.via.from == row and it.via.column == column)?.rule
}

// The stand-ins that wouldn't be left, and whose rows therefore block.
pub fn Impact.missing_stand_ins(self) -> List<RowId> {
  unhanded = @effects.filter(it => it.rule == :block and it.via.on_delete == :hand_over)
  Set.of(unhanded.map(it => stand_in_of(it.via.to.home))).keys()
}

// This counts rows, and not references, since a row may hold several.
pub fn Impact.row_count(self, fate: Fate) -> Int {
  Set.of(@effects.map(it => it.via.from).filter(row => @fate(row) == fate)).size
}

// How a deletion goes along a wire: from which end, and how many rows it gives this fate.
pub data Crossing { from: Side, fate: Fate, row_count: Int }

// Takes the wire's reference columns. If a linking table's two disagree, a block matters more.
pub fn Impact.crossing(self, foreign_keys: [ForeignKey]) -> Crossing? {
  through = @effects.filter(effect => foreign_keys.any(it => is_in(effect.via, it)))
  chief = through.first_where(it => it.rule == :block) else try through.first()
  entered = foreign_keys.first_where(it => is_in(chief.via, it)) else never

  // A row that links something to itself is reached by both of its references.
  row_count = Set.of(through.filter(it => it.rule == chief.rule).map(it => it.via.from)).size
  Crossing { from: entered.reference.toward, fate: Fate.under(chief.rule), row_count }
}
