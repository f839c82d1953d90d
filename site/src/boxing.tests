// Make it a box.
import test_tabs { css, role }
import ./driver {
  cells, columns, hold, open_order_lines, open_sketch, pick, saved, sql_text, verdict,
}
import ./rules/fixtures { end, wired }

with test_tabs

test "a linking table becomes a selected box where it stood, in one step for Undo" {
  set_time_limit(120s)
  tab = open_order_lines()
  expect tab.has_text(css("aside"), "the same pair may then occur twice")
  (before, stood) = (saved(tab), tab.bounding_box("Edit order_lines"))
  tab.click("Make it a box")
  expect tab.texts(css(".box.selected strong")) == ["Order line"]
    and tab.value("Name") == "Order line"
  expect tab.count(css(".box.linking")) == 0
  expect tab.bounding_box("Edit order_lines") == stood
  expect columns(tab, "order_lines") == [
    "id integer",
    "quantity integer",
    "unit_price decimal?",
    "order_id integer",
    "product_sku text",
  ]

  after = saved(tab)
  tab.press("ctrl+z")
  expect saved(tab) == before and tab.count(css(".box.linking")) == 1
  tab.click("Redo")
  expect saved(tab) == after

  tab.click("Edit wire Order – Order line")
  expect tab.texts(css(".sentence, .consequence")) == [
    "Each Order line has exactly one Order",
    "Each Order has one or more Order lines",
    "Deleting one Order takes its order_lines with it",
  ]
  tab.click("Edit wire Product – Order line")
  expect tab.texts(css(".sentence, .consequence")) == [
    "Each Order line has exactly one Product",
    "Each Product has any number of Order lines",
    "Deleting one Product is refused while it has order_lines",
  ]
}

test "once an order's line is a box, a refund can point at it and block the order's deletion" {
  set_time_limit(120s)
  tab = open_order_lines()
  tab.click("Make it a box")
  tab.click("Add box")
  tab.type("Name", "Refund")
  tab.click("Edit order_lines")
  tab.click("Wire to…")
  tab.click(role(:menuitem, "Refund"))
  expect columns(tab, "refunds").last() == "order_line_id integer"
  line = cells(tab, "order_lines", 1).find(cells(tab, "refunds", 3)[0]) else panic("no such line")
  pick(tab, "Order {cells(tab, "order_lines", 4)[line]}")
  expect verdict(tab).contains("Blocked by")
    and tab.has_text(css("aside"), "blocks by order_line_id")
}

test "making a box of a box's link to itself keeps both references" {
  tab = open_sketch(wired(["Person"], [(end(0, "0..*"), end(0, "0..*"))]))
  tab.click("Edit people_people")
  tab.click("Make it a box")
  tab.reload()
  expect tab.texts(css(".box strong")) == ["Person", "Person Person"]
  expect columns(tab, "person_people")
    == ["id integer", "person_id integer", "other_person_id integer"]
  expect tab.texts(css(".tag")) == ["cascade", "cascade"]
  for name in ["person_id", "other_person_id"] {
    expect sql_text(tab).contains(`FOREIGN KEY ("` + name + `") REFERENCES "people" ("id")`)
  }
}

test "a double click or a held Enter on Make it a box makes the box, and does nothing to it" {
  set_time_limit(120s)
  tab = open_order_lines()
  before = saved(tab)
  if each(false, true) {
    hold(tab, "Make it a box", "enter")
  } else {
    tab.double_click("Make it a box")
  }

  expect tab.count(css(".box.linking")) == 0
  tab.click("Undo")
  expect saved(tab) == before
}
