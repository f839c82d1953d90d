import ./fixtures { AnyEnd, boxes, end, tangle, wired }
import ./sketch { Field }

// Writes a schema briefly. A key has *, a column that may be empty has ?, and a unique one has !.
fn outline(drawn: Sketch) -> Text {
  derive(drawn).tables.map(it => "{it.name}({it.columns.map(marked).join(" ")})").join(" ")
}

fn marked(column: Column) -> Text {
  mark = if column.is_key { "*" } else if column.is_required { "" } else { "?" }
  "{column.name}{mark}{if column.is_unique { "!" } else { "" }}"
}

fn pair(start: Str, finish: Str) -> Text {
  outline(wired(["Team", "Desk"], [(end(0, start), end(1, finish))]))
}

expect outline(boxes([])) == ""
expect outline(boxes(["SQLite file"])) == "sqlitefiles(id*)"
expect outline(boxes(["PG setting", "PGP key"])) == "pgsettings(id*) pgp_keys(id*)"

test "the reference goes at the many end, and may be empty if the one end is optional" {
  expect pair("1", "0..*") == "teams(id*) desks(id* team_id)"
  expect pair("0..1", "1..*") == "teams(id*) desks(id* team_id?)"
  expect pair("0..*", "1") == "teams(id* desk_id) desks(id*)"
}

test "a one-to-one reference is unique, and points at the required end" {
  expect pair("1", "0..1") == "teams(id*) desks(id* team_id!)"
  expect pair("0..1", "1") == "teams(id* desk_id!) desks(id*)"
  expect pair("0..1", "0..1") == "teams(id*) desks(id* team_id?!)"
  expect pair("1", "1") == "teams(id*) desks(id* team_id!)"
}

test "a many-to-many wire makes a linking table, whose key is both references" {
  expect pair("0..*", "1..*") == "teams(id*) desks(id*) teams_desks(team_id* desk_id*)"
}

test "two wires between the same boxes each get their own table or column" {
  many = (end(0, "0..*"), end(1, "0..*"))
  one = (end(0, "1"), end(1, "0..*"))
  expect outline(wired(["Team", "Desk"], [many, many, one, one]))
    == "teams(id*) desks(id* team_id team_id_2) "
      + "teams_desks(team_id* desk_id*) teams_desks_2(team_id* desk_id*)"
}

test "a box can be wired to itself" {
  wires = [
    (end(0, "0..1"), end(0, "0..*")),
    (end(0, "0..1", role: "Mentor"), end(0, "0..*")),
    (end(0, "0..*"), end(0, "0..*")),
  ]
  expect outline(wired(["User"], wires))
    == "users(id* parent_user_id? mentor_id?) users_users(user_id* other_user_id*)"
}

test "a reference follows the name and the type of its key" {
  var drawn = wired(["Product", "Review"], [(end(0, "1"), end(1, "0..*"))])
  name = each("SKU", "product sku")
  drawn.change_entity(0, it => it.primary_key = Field { name, data_type: :text })
  expect derive(drawn).tables[1].columns[1] is Column { name: "product_sku", data_type: :text, .. }
}

test "a field's column has its marks, but a boolean's is never unique" {
  var drawn = boxes(["Order"])
  drawn.change_entity(0, it => it.fields = [
    Field { name: "note" },
    Field { name: "city", is_required: true },
    Field { name: "code", is_unique: true },
    Field { name: "status", is_required: true, is_unique: true },
    Field { name: "flag", data_type: :boolean, is_required: true, is_unique: true },
  ])
  expect outline(drawn) == "orders(id* note? city code?! status! flag)"
}

fn rule_of(mark: Str, chosen: Rule?) -> Rule {
  drawn = wired(["Team", "Desk"], [(end(0, mark, chosen), end(1, "0..*"))])
  derive(drawn).foreign_keys()[0].reference.on_delete
}

test "the rule is the chosen one if that's possible, and otherwise loses no records" {
  expect ["1", "0..1", "0..*"].map(mark => rule_of(mark, none)) == [:block, :clear, :cascade]
  expect ["1", "0..1", "0..*"].map(mark => rule_of(mark, :clear)) == [:block, :clear, :cascade]
  chosen = each(Rule.cascade, Rule.block)
  expect rule_of(each("1", "0..1", "0..*"), chosen) == chosen
}

test "a choice of Hand over counts just on a one-to-many wire" {
  expect ["1", "0..1", "0..*"].map(mark => rule_of(mark, :hand_over))
    == [:hand_over, :hand_over, :cascade]
  one_to_one = ["1", "0..1"].map(mark => {
    drawn = wired(["Team", "Desk"], [(end(0, mark, :hand_over), end(1, "0..1"))])
    derive(drawn).foreign_keys()[0].reference.on_delete
  })

  expect one_to_one == [:block, :clear]
}

test "every wire is stored once, in columns whose names differ" (wires: [(AnyEnd, AnyEnd)]) {
  drawn = tangle(wires)
  derived = derive(drawn)
  for it in derived.tables {
    expect Set.of(it.columns.map(column => column.name)).size == it.columns.size
  }

  for id, wire in drawn.wires {
    (start, finish) = (TableId.entity(wire.start.entity), TableId.entity(wire.finish.entity))
    joins = derived.foreign_keys_of(id).map(it => (it.holder, it.reference.target))
    match (wire.start.is_many, wire.finish.is_many) {
      (true, true) => expect joins == [(:link(id), start), (:link(id), finish)]
      (true, false) => expect joins == [(start, finish)]
      (false, true) => expect joins == [(finish, start)]
      (false, false) => expect joins == [(start, finish)] or joins == [(finish, start)]
    }
  }
}

test "no column takes the name of one that PostgreSQL has in every table" {
  name = each("tableoid", "xmin", "cmin", "xmax", "cmax", "ctid")
  var drawn = boxes(["Map", "Tile"])
  drawn.change_entity(0, it => it.fields = [Field { name: name.upper_ascii() }])
  drawn.change_entity(1, it => it.primary_key.name = name)
  expect outline(drawn) == "maps(id* {name}_2?) tiles({name}_2*)"
}

// Types this into every name and role of a sketch that has each kind of wire.
fn expect_names_fit_sql(typed: Str) {
  wires = ["1", "0..*", "0..*"].map(mark => (end(0, mark, role: typed), end(1, "0..*")))
  var drawn = wired([typed, typed], wires + [(end(0, "0..*"), end(0, "0..*"))])
  for id in 0..2 {
    drawn.change_entity(id, it => {
      it.primary_key.name = typed
      it.fields = [Field { name: typed }]
    })
  }

  drawn.change_wire(1, it => {
    it.link_name = typed
    it.link_fields = [Field { name: typed }]
  })

  for it in derive(drawn).tables {
    expect not it.name.starts_with("sqlite_") and not it.name.starts_with("pg_")
    for name in it.columns.map(column => column.name) + [it.name] {
      // PostgreSQL would cut a longer name short, and SQLite ignores case.
      expect 1 <= name.size <= 63 and name == name.lower_ascii()
      expect name.bytes.all(byte => byte is 'a'..='z' | '0'..='9' | '_' or byte >= 128)
    }
  }
}

test "whatever is typed, the names can go in SQL" (typed: Text) { expect_names_fit_sql(typed) }

test "long, quoted and reserved names can go in SQL" {
  expect_names_fit_sql(each("", `a"b'c`, "SQLite master", "PG setting", "pg"))
  expect_names_fit_sql("{"a".repeat(51)}child and more")
  expect_names_fit_sql("顧客".repeat(20))
}

// Desk has these fields, and two wires from Team, whose own names are team_id and team_id_2.
fn displaced_by(key_name: Str, field_names: [Str]) -> List<Text> {
  wire = (end(0, "1"), end(1, "0..*"))
  var drawn = wired(["Team", "Desk"], [wire, wire])
  drawn.change_entity(1, it => {
    it.primary_key.name = key_name
    it.fields = field_names.map(name => Field { name })
  })

  displaced_references(drawn, :entity(1)).map(name => name else "-")
}

test displaced_by {
  "id", ["name", "id", "team_id_3"] => ["-", "-", "-"]
  "id", ["name", "Team ID"]         => ["-", "team_id_2"]
  "id", ["team_id_2"]               => ["team_id_3"]
  "id", ["team_id", "team_id"]      => ["team_id_3", "team_id_4"]
  "team_id", ["name"]               => ["-"]
}

test "a field has a note just if it has a reference's name, and the note names that reference" (
  wires: [(AnyEnd, AnyEnd)],
) {
  drawn = tangle(wires)
  for id, entity in drawn.entities {
    var bare = copy drawn
    bare.change_entity(id, it => it.fields = [])
    (before, after) = (derive(bare).get(:entity(id)), derive(drawn).get(:entity(id)))
    notes = displaced_references(drawn, :entity(id))
    expect notes.size == entity.fields.size
    for at, note in notes {
      taken = before.foreign_keys().first_where(it => it.column.name == after.columns[at + 1].name)
      renamed = after.foreign_keys().first_where(it => it.reference == taken?.reference)
      expect note == renamed?.column.name
    }

    // No reference is renamed without a word.
    is_unchanged = after.foreign_keys().map(it => it.column) == before.columns[1..]
    expect notes.all(note => note is none) == is_unchanged
  }
}

fn linked(name: Str, field_names: [Str], finish: Str = "0..*") -> Sketch {
  var drawn = wired(["Team", "Desk"], [(end(0, "0..*"), end(1, finish))])
  drawn.change_wire(0, it => {
    it.link_name = name
    it.link_fields = field_names.map(field_name => Field { name: field_name })
  })

  drawn
}

test "a linking table is named as a box's table is, which keeps its name in a clash" {
  named = ["Desk booking", "Team", " ", "?", "PG seat"].map(name => derive(linked(name, [])))
  expect named.map(it => it.tables[2].name)
    == ["desk_bookings", "teams_2", "teams_desks", "records", "pgseats"]
  expect named.all(it => it.tables[0].name == "teams")
}

test "a linking table's fields follow its key, and keep their names" {
  drawn = linked("Seat", ["since", "Team ID", "xmin"])
  expect outline(drawn)
    == "teams(id*) desks(id*) seats(team_id_2* desk_id* since? team_id? xmin_2?)"
  expect displaced_references(drawn, :link(0)) == [none, some("team_id_2"), none]
}

test "a wire's name and fields make nothing unless it's many-to-many" {
  expect outline(linked("Seat", ["since", "desk id"], finish: "1")) == pair("0..*", "1")
}
