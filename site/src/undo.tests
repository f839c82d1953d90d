// Undo and Redo.
import test_tabs
import ./driver { box, in_box, open_shop, rename, table_names }

with test_tabs

test "keys undo and redo a removal, and a reload keeps it but clears Undo" {
  tab = open_shop(1440, 900)
  without_review: List<Text> = ["customers", "orders", "products", "orders_products"]
  tab.click(box("reviews"))
  tab.press("delete")
  expect table_names(tab) == without_review
  tab.press("ctrl+z")
  expect table_names(tab) == ["customers", "orders", "products", "reviews", "orders_products"]
  tab.press("ctrl+shift+z")
  expect table_names(tab) == without_review
  tab.reload()
  expect table_names(tab) == without_review and tab.is_disabled("Undo")
}

test "Undo goes back exactly 200 steps" {
  set_time_limit(300s)
  tab = open_shop(1440, 900)
  rename(tab, "customers", "Client")
  for _ in 0..200 { tab.click("Shuffle rows") }

  // A click on a disabled button fails the test.
  for _ in 0..200 { tab.click("Undo") }
  expect tab.is_disabled("Undo") and tab.texts(in_box("clients", "strong")) == ["Client"]
}
