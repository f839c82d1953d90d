// A key or a click removes only what it was aimed at.
import test_tabs { BrowserTab, css }
import ./driver { columns, open_page, table_names }

with test_tabs

test "Delete leaves the selected box alone while the focus is elsewhere" {
  set_time_limit(120s)
  tab = open_page()
  tab.click("Edit customers")
  for target in [
    "Edit products",
    css(".sample [aria-label='Try deleting Kettle']"),
    css(".box [aria-label='Try deleting Ada Okafor']"),
    "Sketch",
    "SQL",
    "Remove field 1",
  ] {
    for key_name in ["delete", "backspace"] { tab.press_in(target, key_name) }
    expect table_names(tab).size == 5
  }

  tab.click("Edit customers")
  tab.press("delete")
  expect table_names(tab) == ["orders", "products", "reviews", "orders_products"]
  tab.drag(css(".box[aria-label=reviews] .handle"), css(".box[aria-label=products]"))
  expect columns(tab, "products").last() == "review_id integer"
  tab.press("delete")
  expect table_names(tab) == ["orders", "products", "reviews", "orders_products"]
  expect columns(tab, "products").last() == "price decimal"
}
