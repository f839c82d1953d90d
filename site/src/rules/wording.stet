// Puts wires and deletions into plain English.
import ./database { stand_in_of }
import ./impact { Crossing, Effect, Fate, Impact }
import ./model { Model }
import ./names
import ./schema { ForeignKey, Schema }
import ./sketch { End, Side, Sketch, Wire }

// Wires.

pub fn noun(drawn: Sketch, end: End) -> Text {
  if not end.role.is_blank() { return end.role.trim() }
  "{if end.is_other { "other " } else { "" }}{drawn.entities[end.entity].title()}"
}

pub fn title(drawn: Sketch, wire: Wire) -> Text {
  "{drawn.entities[wire.start.entity].title()} – {drawn.entities[wire.finish.entity].title()}"
}

pub fn kind(wire: Wire) -> Text {
  [wire.start, wire.finish].map(end => if end.is_many { "many" } else { "one" }).join(" to ")
}

// What one end says, as in "Each Order has exactly one Customer".
pub fn sentence(drawn: Sketch, wire: Wire, side: Side) -> Text {
  end = wire.end(side)
  subject = drawn.entities[wire.end(side.other()).entity].title()
  amount = if end.mark() == :any_number { "any number of" } else { end.mark().words }
  object = if end.is_many { names.plural(noun(drawn, end)) } else { noun(drawn, end) }
  "Each {subject} has {amount} {object}"
}

pub fn arrow(derived: Schema, foreign_key: ForeignKey) -> Text {
  (holder, target) = (derived.get(foreign_key.holder), derived.get(foreign_key.reference.target))
  "{holder.name}.{foreign_key.column.name} → {target.name}.{target.key_column().name}"
}

pub fn consequence(model: Model, foreign_key: ForeignKey) -> Text {
  (drawn, derived) = (model.sketch, model.schema)
  holder = derived.get(foreign_key.holder).name
  is_reached = derived.cascades_from(foreign_key.reference.target).has(foreign_key.holder)
  exception = if is_reached { ", unless a cascade takes them" } else { "" }
  outcome = match foreign_key.reference.on_delete {
    :cascade => "takes its {holder} with it"
    :clear => "keeps its {holder}, with no {foreign_key.column.name}{exception}"
    :block => "is refused while it has {holder}{exception}"
    :hand_over => {
      stand_in = stand_in_of(foreign_key.reference.target)
      if model.database.rows.has(stand_in) {
        "hands its {holder} over to {model.label(stand_in)}{exception}"
      } else {
        "can’t hand its {holder} over to the deleted {model.label(stand_in)}, so they block it{exception}"
      }
    }
  }

  target = drawn.wires[foreign_key.reference.wire].end(foreign_key.reference.toward)
  "Deleting one {drawn.entities[target.entity].title()} {outcome}"
}

// Deletions.

// What a fate's words are about: one row, a number of them, or one of the report's tallies.
type Subject = row | rows | tally

table fate_words(fate: Fate, is_blocked: Bool, subject: Subject) -> Text {
  :picked    | false | _      => "deleted"
  :picked    | true  | _      => "can’t go"
  :cascade   | false | :row   => "vanishes"
  :cascade   | false | _      => "vanish"
  :cascade   | true  | _      => "would vanish"
  :clear     | false | :tally => "lose a reference"
  :clear     | false | _      => "cleared"
  :clear     | true  | :tally => "would lose a reference"
  :clear     | true  | _      => "would clear"
  :block     | _     | :row   => "blocks"
  :block     | _     | :rows  => "block"
  :block     | _     | :tally => "block it"
  :hand_over | false | _      => "handed over"
  :hand_over | true  | :tally => "would be handed over"
  :hand_over | true  | _      => "would hand over"
}

pub fn row_fate(impact: Impact, fate: Fate) -> Text { fate_words(fate, impact.is_blocked, :row) }

// What a wire's tag says, as in "3 vanish".
pub fn crossing(impact: Impact, it: Crossing) -> Text {
  subject = if it.row_count == 1 { Subject.row } else { Subject.rows }
  "{it.row_count} {fate_words(it.fate, impact.is_blocked, subject)}"
}

pub data Tally { key fate: Fate, words: Text, row_count: Int }

// Rows that are handed over have a tally only if some wire has that rule.
pub fn tallies(impact: Impact, derived: Schema) -> List<Tally> {
  [Fate.cascade, :clear, :hand_over, :block]
    .filter(fate => fate != :hand_over or derived.has_rule(:hand_over))
    .map(fate => Tally {
      fate,
      words: fate_words(fate, impact.is_blocked, :tally),
      row_count: impact.row_count(fate),
    })
}

// What the report says of a row that's reached, after its name.
pub fn detail(impact: Impact, effect: Effect, derived: Schema) -> Text {
  via = effect.via
  column = derived.get(via.from.home).columns[via.column].name
  match (effect.rule, impact.is_blocked) {
    (:cascade, _) => row_fate(impact, :cascade)
    (:clear, false) => "loses {column}"
    (:clear, true) => "would lose {column}"
    (:block, _) => "blocks by {column}"
    (:hand_over, false) => "handed over by {column}"
    (:hand_over, true) => "would hand over {column}"
  }
}

pub fn verdict(impact: Impact) -> Text {
  if impact.is_blocked {
    return "Blocked by {impact.row_count(:block).with_noun("row", "rows")}. Nothing changes."
  }

  taken = impact.row_count(:cascade)
  cleared = impact.row_count(:clear)
  handed = impact.row_count(:hand_over)
  var clauses = List<Text>()
  if taken > 0 {
    clauses.push("Takes {taken.with_noun("other row", "other rows")} with it")
  }

  if cleared > 0 {
    clauses.push("{cleared.with_noun("row loses", "rows lose")} a reference")
  }

  if handed > 0 {
    clauses.push("{handed.with_noun("row is", "rows are")} handed over")
  }

  last = clauses.pop() else return "No other row is touched."
  if clauses.is_empty() { "{last}." } else { "{clauses.join(", ")}, and {last}." }
}

// For a blocked deletion: which stand-ins are missing, if any, and what to do.
pub fn refusal_advice(impact: Impact, model: Model) -> Text {
  reasons = impact.missing_stand_ins().map(row => {
    loss = if model.database.rows.has(row) { "would be deleted" } else { "has been deleted" }
    "{model.label(row)} is the stand-in and {loss}, so can’t be handed any rows. "
  })

  "{reasons.join("")}Delete the blocking rows first, or change their wire’s rule."
}

// For a deletion that strands some rows.
pub fn stranded_warning(impact: Impact, model: Model) -> Text {
  losses = impact.stranded.map(it => {
    reference = it.foreign_key.reference
    needed = model.sketch.wires[reference.wire].end(reference.toward.other())
    "{model.label(it.row)} would be left with no {noun(model.sketch, needed)}. "
  })

  "{losses.join("")}The sketch requires one, but no reference column can enforce that."
}
