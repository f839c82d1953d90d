// A table's fields: adding them, their names, and Required and Unique.
import test_tabs { css }
import ./driver { add_field, cells, columns, open_order_lines, open_shop, sql_text }

with test_tabs

test "Required and Unique start out off, and each shows in the diagram, the rows and the SQL" {
  tab = open_shop()
  tab.click("Edit orders")
  add_field(tab, "status")
  expect columns(tab, "orders")[1..3] == ["total decimal?", "status text?"]
  expect tab.count(css(".marks :checked")) == 0
  tab.click("Field 2 is required")
  expect columns(tab, "orders")[2] == "status text" and cells(tab, "orders", 3)[3] == "paid"
  tab.click("Field 2 is unique")
  tab.reload()
  expect columns(tab, "orders")[1..3] == ["total decimal?", "status unique text"]
  expect cells(tab, "orders", 3)
    == ["paid", "shipped", "pending", "paid 2", "shipped 2", "pending 2"]
  expect sql_text(tab).contains(`"status" text NOT NULL UNIQUE,`)
}

test "Unique lapses while a field is boolean, and the panel says why" {
  tab = open_shop()
  tab.click("Edit orders")
  add_field(tab, "flag")
  tab.click("Field 2 is unique")
  tab.type("Type of field 2", "boolean")
  expect columns(tab, "orders")[2] == "flag boolean?" and sql_text(tab).contains(`"flag" boolean,`)
  expect tab.texts(css(".lapsed")) == ["A boolean has only two values, so it can’t be unique."]
  expect tab.is_disabled("Field 2 is unique") and not tab.is_checked("Field 2 is unique")
  tab.type("Type of field 2", "text")
  expect columns(tab, "orders")[2] == "flag unique text?" and tab.is_checked("Field 2 is unique")
  expect sql_text(tab).contains(`"flag" text UNIQUE,`) and tab.count(css(".lapsed")) == 0
}

test "a linking table's unique field has no repeats, after a shuffle or a deletion" {
  set_time_limit(120s)
  tab = open_order_lines()
  tab.click("Field 1 is unique")
  expect columns(tab, "order_lines")[2] == "quantity unique integer"
  expect cells(tab, "order_lines", 3) == ["1", "3", "5", "2", "4", "6", "7"]
  for step in ["Close", "Delete from the sample", "Shuffle rows"] {
    tab.click(step)
    quantities = cells(tab, "order_lines", 3)
    expect quantities.size >= 3 and Set.of(quantities).size == quantities.size
  }
}

test "a field that has taken a reference's name says so, until it's removed" {
  tab = open_shop()
  tab.click("Edit orders")
  tab.click("Add field")
  tab.type("Name of field 2", "customer_id")
  expect columns(tab, "orders")[2..] == ["customer_id text?", "customer_id_2 integer"]
  expect tab.texts(css(".clash"))
    == ["A wire already makes this column, now called customer_id_2. You can remove this field."]
  expect tab.bounding_box(css(".clash")).y > tab.bounding_box("Name of field 2").y
  tab.click("Remove field 2")
  expect tab.count(css(".clash")) == 0 and columns(tab, "orders")[2..] == ["customer_id integer"]
}

test "Enter in a field's name adds another field, unless that name is blank" {
  tab = open_shop(1440, 900)
  tab.click("Edit customers")
  tab.click("Add field")
  tab.press("enter")
  expect columns(tab, "customers")[1..] == ["name text?", "city text?", "field text?"]
  expect tab.is_focused("Name of field 3")
  tab.type("Name of field 3", "email")
  tab.press("enter")
  expect columns(tab, "customers")[3..] == ["email text?", "field text?"]
  expect tab.is_focused("Name of field 4")
}
