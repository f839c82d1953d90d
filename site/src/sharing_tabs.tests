// A browser's tabs share one sketch, and none erases what another has done.
import test_tabs { css, open_tab }
import ./driver { miss_a_change, open_shop, rename, table_names }

with test_tabs

test "two tabs share the sketch, and Undo in one can't erase the other's work" {
  first = open_shop()
  second = open_tab("/")
  first.click("Edit customers")
  first.type("Name", "Client")
  second.click("Edit clients")
  second.click("Remove box")
  expect table_names(first) == ["orders", "products", "reviews", "orders_products"]
  expect first.is_disabled("Undo") and first.count(css("#entity-name")) == 0
}

test "a tab that missed another's change doesn't save over it" {
  tab = open_shop()
  rename(tab, "customers", "Client")
  miss_a_change(tab)
  tab.type("Name", "Buyer")
  tab.reload()
  expect table_names(tab)[..4] == ["buyers", "orders", "products", "notes"]
}

test "nothing that's done to a sketch or its rows erases a change that was missed" {
  set_time_limit(120s)
  tab = open_shop()
  for _ in 0..2 { tab.click("Add box") }
  tab.click("Undo")
  miss_a_change(tab)
  tab.click(each("Add box", "Undo", "Redo", "Shuffle rows", "Delete from the sample"))
  tab.reload()
  expect table_names(tab).has("notes")
}
