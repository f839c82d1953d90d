import ./fixtures { boxes, end, wired }
import ./sketch { Field }

test "PostgreSQL gets its tables, and then their foreign keys" {
  var drawn = wired(["Desk", "User"], [(end(1, "0..1"), end(0, "0..1"))])
  drawn.change_entity(1, it => it.primary_key.data_type = :uuid)
  expect script(Model(drawn), :postgres) == """
    BEGIN;

    CREATE TABLE "desks" (
      "id" integer NOT NULL,
      "user_id" uuid UNIQUE,
      PRIMARY KEY ("id")
    );

    CREATE TABLE "users" (
      "id" uuid NOT NULL,
      PRIMARY KEY ("id")
    );

    ALTER TABLE "desks"
      ADD FOREIGN KEY ("user_id") REFERENCES "users" ("id")
        ON DELETE SET NULL DEFERRABLE INITIALLY DEFERRED;

    COMMIT;

    """
}

test "a table whose rows have all been deleted gets no INSERT" {
  deleted = List.filled_by(4, number => RowId { home: :entity(0), number })
  expect script(Model(boxes(["A"]), 0, deleted[1..]), :sqlite, true).contains("VALUES\n  (101);")
  expect not script(Model(boxes(["A"]), 0, deleted), :sqlite, true).contains("VALUES")
}

test "a required end is NOT NULL, and a linking table's key is its pair" {
  wires = [(end(0, "1"), end(1, "0..*")), (end(0, "0..*"), end(1, "0..*"))]
  text = script(Model(wired(["Customer", "Order"], wires)), each(Dialect.postgres, :sqlite))
  statements = text.split_text("\n\n").list()
  expect statements[2].lines()[..3]
    == [`CREATE TABLE "orders" (`, `  "id" integer NOT NULL,`, `  "customer_id" integer NOT NULL,`]
  expect statements[3].starts_with("""
    CREATE TABLE "customers_orders" (
      "customer_id" integer NOT NULL,
      "order_id" integer NOT NULL,
      PRIMARY KEY ("customer_id", "order_id")
    """)
}

test "PostgreSQL gets the foreign key of a box that's wired to itself" {
  drawn = wired(["User"], [(end(0, "0..1", :cascade, "mentor"), end(0, "0..*"))])
  expect script(Model(drawn), :postgres).contains("""
    ALTER TABLE "users"
      ADD FOREIGN KEY ("mentor_id") REFERENCES "users" ("id")
        ON DELETE CASCADE DEFERRABLE INITIALLY DEFERRED;
    """)
}

// SQLite takes any word for a type and any value for a column, so running the SQL can't show this.
test "each type has its name, and its values are written as that type" {
  var drawn = boxes(["O'Brien"])
  fields = DataType.all.map(data_type => Field { name: "name", data_type })
  drawn.change_entity(0, it => it.fields = fields)
  (dialect, uuid_type) = each((Dialect.postgres, "uuid"), (Dialect.sqlite, "text"))
  expect script(Model(drawn), dialect, with_rows: true).contains("""
    CREATE TABLE "o_briens" (
      "id" integer NOT NULL,
      "name" text,
      "name_2" integer,
      "name_3" numeric,
      "name_4" boolean,
      "name_5" date,
      "name_6" timestamp,
      "name_7" {uuid_type},
      PRIMARY KEY ("id")
    );

    INSERT INTO "o_briens" VALUES
      (101, 'O''Brien A', 30, 35.00, false, '2026-01-06', '2026-01-06 17:57', '
    """)
}

test "a NUL in a name from a file doesn't reach the SQL" {
  var drawn = boxes(["a\0b"])
  drawn.change_entity(0, it => it.fields = [Field { name: "name" }])
  expect script(Model(drawn), :sqlite, with_rows: true).contains("(101, 'ab A')")
}

test "both dialects enforce a field's marks" {
  var drawn = boxes(["Order"])
  drawn.change_entity(0, it => it.fields = [
    Field { name: "city", is_required: true },
    Field { name: "code", is_unique: true },
    Field { name: "status", is_required: true, is_unique: true },
    Field { name: "flag", data_type: :boolean, is_unique: true },
  ])
  expect script(Model(drawn), each(Dialect.postgres, :sqlite)).contains("""
      "city" text NOT NULL,
      "code" text UNIQUE,
      "status" text NOT NULL UNIQUE,
      "flag" boolean,
    """)
}

test "a column that hands over has the stand-in's key as its default, even once that's deleted" {
  var drawn = wired(["Team", "Desk"], [(end(0, "1", :hand_over), end(1, "0..*"))])
  (data_type, type_word, value) =
    each((DataType.integer, "integer", "101"), (DataType.text, "text", "'TEA-101'"))
  drawn.change_entity(0, it => it.primary_key.data_type = data_type)
  rows = Model(drawn).database.rows
  made = Model(drawn, deleted: if each(false, true) { rows.reversed() } else { [] })
  text = script(made, each(Dialect.postgres, :sqlite))
  expect text.contains("""
      -- This default is a made-up key. Replace it with your own stand-in's.
      "team_id" {type_word} NOT NULL DEFAULT {value},
    """)
  expect text.contains("ON DELETE SET DEFAULT DEFERRABLE INITIALLY DEFERRED")
}
