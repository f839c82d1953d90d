// Puts a wire into plain English.
import ./database { stand_in }
import ./model { Model }
import ./names
import ./schema { ForeignKey, Schema }
import ./sketch { End, Side, Sketch, Wire }

pub fn noun(drawn: Sketch, end: End) -> Text {
  if not end.role.is_blank() { return end.role.trim() }
  "{if end.is_other { "other " } else { "" }}{drawn.entities[end.entity].title()}"
}

pub fn title(drawn: Sketch, wire: Wire) -> Text {
  "{drawn.entities[wire.start.entity].title()} – {drawn.entities[wire.finish.entity].title()}"
}

pub fn kind(wire: Wire) -> Text {
  [wire.start, wire.finish].map(end => if end.is_many { "many" } else { "one" }).join(" to ")
}

// What one end says, as in "Each Order has exactly one Customer".
pub fn sentence(drawn: Sketch, wire: Wire, side: Side) -> Text {
  end = wire.end(side)
  subject = drawn.entities[wire.end(side.other()).entity].title()
  amount = if end.mark() == :any_number { "any number of" } else { end.mark().words }
  object = if end.is_many { names.plural(noun(drawn, end)) } else { noun(drawn, end) }
  "Each {subject} has {amount} {object}"
}

pub fn arrow(derived: Schema, foreign_key: ForeignKey) -> Text {
  (holder, target) = (derived.get(foreign_key.holder), derived.get(foreign_key.reference.target))
  "{holder.name}.{foreign_key.column.name} → {target.name}.{target.key_column().name}"
}

pub fn consequence(shown: Model, foreign_key: ForeignKey) -> Text {
  (drawn, derived) = (shown.sketch, shown.schema)
  holder = derived.get(foreign_key.holder).name
  is_reached = derived.cascades_from(foreign_key.reference.target).has(foreign_key.holder)
  exception = if is_reached { ", unless a cascade takes them" } else { "" }
  outcome = match foreign_key.reference.on_delete {
    :cascade => "takes its {holder} with it"
    :clear => "keeps its {holder}, with no {foreign_key.column.name}{exception}"
    :block => "is refused while it has {holder}{exception}"
    :hand_over => {
      heir = stand_in(foreign_key.reference.target)
      if shown.database.rows.has(heir) {
        "hands its {holder} over to {shown.label(heir)}{exception}"
      } else {
        "can’t hand its {holder} over to the deleted {shown.label(heir)}, so they block it{exception}"
      }
    }
  }

  target = drawn.wires[foreign_key.reference.wire].end(foreign_key.reference.toward)
  "Deleting one {drawn.entities[target.entity].title()} {outcome}"
}
