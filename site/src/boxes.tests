import test_tabs { css }
import ./driver { box, cells, columns, is_in_view, open_shop, sketch_menu, table_names, verdict }

with test_tabs

test "a new box can be named and given fields straight away" {
  tab = open_shop()
  tab.click("Add box")
  expect tab.is_focused("Name") and table_names(tab).has("records")
  tab.type("Name", "Gift category")
  tab.press_in("Name of field 1", "enter")
  expect tab.is_focused("Name of field 2")
  tab.type("Name of field 2", "Added on")
  tab.type("Type of field 2", "date")
  tab.click("Add field")
  expect columns(tab, "gift_categories")
    == ["id integer", "name text?", "added_on date?", "field text?"]
  tab.click("Remove field 1")
  expect tab.value("Name of field 1") == "Added on" and tab.value("Type of field 1") == "date"
}

test "a double click on the paper adds a box that covers no other" {
  tab = open_shop()
  tab.double_click(css(".paper"))
  frames = tab.bounding_boxes(css(".box"))
  expect frames.size == 6 and frames.all(frame => frames.count(it => it.overlaps(frame)) == 1)
}

test "six new boxes use the paper's width, at full size" {
  set_time_limit(120s)
  tab = open_shop()
  tab.resize(1440, 900)
  sketch_menu(tab, "Start a blank one")
  for _ in 0..6 { tab.click("Add box") }
  frames = tab.bounding_boxes(css(".box"))
  expect frames.size == 6 and frames.all(frame => frame.width.round() == 220.0)
  expect table_names(tab).all(name => is_in_view(tab, box(name)))
  for frame in frames {
    expect frames.count(it => it.overlaps(frame)) == 1
    expect frames.count(it => (it.x - frame.x).abs() < frame.width) == 2
  }
}

test "reference columns and their values follow a change of key" {
  tab = open_shop()
  tab.click("Edit customers")
  tab.type("Name of the key", "code")
  tab.type("Type of the key", "text")
  expect columns(tab, "orders").last() == "customer_code text"
  expect columns(tab, "reviews").last() == "author_code text?"
  expect cells(tab, "customers", 1)[3] == "CUS-104" and cells(tab, "orders", 3)[0] == "CUS-104"
}

test "typing in one field is one step for Undo, and the same field of another box isn't" {
  tab = open_shop()
  tab.click("Edit customers")
  tab.type("Name", "")
  tab.type("Name", "Order")
  expect table_names(tab)[..2] == ["orders", "orders_2"]
  tab.click("Edit reviews")
  tab.type("Name", "Note")
  tab.click("Undo")
  expect table_names(tab)[0] == "orders" and tab.value("Name") == "Review"
  tab.click("Undo")
  expect table_names(tab)[0] == "customers" and tab.is_disabled("Undo")
}

test "removing a box takes its linking table, the references to it and its picked row" {
  tab = open_shop()
  for name in ["products", "customers"] {
    tab.click("Edit {name}")
    tab.click("Remove box")
  }

  expect table_names(tab) == ["orders", "reviews"]
  expect columns(tab, "orders") == ["id integer", "total decimal?"]
  expect verdict(tab) == "Pick any row to see what deleting it would do."
}

test "deleted rows stay deleted through a rename, and come back when the tables change" {
  tab = open_shop()
  tab.click("Delete from the sample")
  tab.click("Edit reviews")
  tab.type("Name", "Rating")
  expect cells(tab, "customers", 1).size == 3
  tab.click("Remove box")
  expect cells(tab, "customers", 1).size == 4
}
