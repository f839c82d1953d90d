import ./fixtures { boxes, end, wired }

test "PostgreSQL gets its tables, and then their foreign keys" {
  var drawn = wired(["Desk", "User"], [(end(1, "0..1"), end(0, "0..1"))])
  drawn.change_entity(1, it => it.primary_key.data_type = :uuid)
  expect script(Model(drawn), :postgres) == """
    BEGIN;

    CREATE TABLE "desks" (
      "id" integer NOT NULL,
      "user_id" uuid UNIQUE,
      PRIMARY KEY ("id")
    );

    CREATE TABLE "users" (
      "id" uuid NOT NULL,
      PRIMARY KEY ("id")
    );

    ALTER TABLE "desks"
      ADD FOREIGN KEY ("user_id") REFERENCES "users" ("id")
        ON DELETE SET NULL DEFERRABLE INITIALLY DEFERRED;

    COMMIT;

    """
}

test "a table whose rows have all been deleted gets no INSERT" {
  deleted = List.filled_by(4, number => RowId { home: :entity(0), number })
  expect script(Model(boxes(["A"]), 0, deleted[1..]), :sqlite, true).contains("VALUES\n  (101);")
  expect not script(Model(boxes(["A"]), 0, deleted), :sqlite, true).contains("VALUES")
}

test "a required end is NOT NULL, and a linking table's key is its pair" {
  wires = [(end(0, "1"), end(1, "0..*")), (end(0, "0..*"), end(1, "0..*"))]
  text = script(Model(wired(["Customer", "Order"], wires)), each(Dialect.postgres, :sqlite))
  statements = text.split_text("\n\n").list()
  expect statements[2].lines()[..3]
    == [`CREATE TABLE "orders" (`, `  "id" integer NOT NULL,`, `  "customer_id" integer NOT NULL,`]
  expect statements[3].starts_with("""
    CREATE TABLE "customers_orders" (
      "customer_id" integer NOT NULL,
      "order_id" integer NOT NULL,
      PRIMARY KEY ("customer_id", "order_id")
    """)
}
