// A table's fields, which are kept by its box, or by its wire if it's a linking table.
import ./names
import ./schema { TableId }
import ./sketch { DataType, Field, Sketch }

pub fn of(drawn: Sketch, home: TableId) -> [Field] {
  match home {
    :entity(id) => drawn.entities[id].fields
    :link(wire) => drawn.wires[wire].link_fields
  }
}

pub fn change(edit drawn: Sketch, home: TableId, make: fn(edit List<Field>)) {
  match home {
    :entity(id) => drawn.change_entity(id, it => make(edit it.fields))
    :link(wire) => drawn.change_wire(wire, it => make(edit it.link_fields))
  }
}

// The type that a new field has until someone chooses one.
pub fn guess_type(name: Str) -> DataType {
  snake = names.snake_case(name)
  words = snake.split('_').list()
  type_for(words[0], words[words.size - 1])
}

table type_for(first_word: Str, last_word: Str) -> DataType {
  _             | "quantity" or "count" or "stars" => :integer
  _             | "price" or "total" or "amount"   => :decimal
  _             | "on" or "date"                   => :date
  _             | "at"                             => :timestamp
  "is" or "has" | _                                => :boolean
  _             | _                                => :text
}
