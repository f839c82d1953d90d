import test_tabs { css }
import ./driver { cells, open_page, pick, verdict }

with test_tabs

test "the report counts the rows, and hangs each under its cause" {
  tab = open_page()
  expect tab.texts(css(".tallies dd")) == ["7", "1", "0"]
  expect tab.texts(css(".chain [aria-level='1']")) == [
    "Order 203 vanishes",
    "Order 205 vanishes",
    "Order 206 vanishes",
    "Review 406 loses author_id",
  ]
  expect tab.texts(css(".chain .reached"))[..4]
    == ["Order 203", "Order 203 × Kettle", "Order 203 × Wool rug", "Order 205"]
}

test "deleting does what the preview showed, and can be taken back" {
  tab = open_page()
  tab.click("Delete from the sample")
  expect cells(tab, "customers", 1) == ["102", "103", "104"]
  expect cells(tab, "orders", 1) == ["201", "202", "204"]
  expect cells(tab, "orders_products", 1) == ["201", "202", "204"]
  expect cells(tab, "reviews", 3) == ["103", "104", "103", "null", "103", "null"]
  tab.click("Undo")
  expect cells(tab, "orders", 1).size == 6 and tab.is_disabled("Undo")
  tab.click("Redo")
  tab.click("Restore rows")
  expect cells(tab, "orders", 1).size == 6 and not tab.is_visible("Restore rows")
}

test "a blocked row can be deleted once its blockers have gone" {
  tab = open_page()
  pick(tab, "Kettle")
  expect tab.texts(css(".tallies dd")) == ["0", "0", "2"]
  expect not tab.is_visible("Delete from the sample")
  pick(tab, "Ada Okafor")
  tab.click("Delete from the sample")
  pick(tab, "Kettle")
  expect verdict(tab) == "Deleting Kettle: No other row is touched."
}

test "the report warns of an order that would be left empty" {
  tab = open_page()
  pick(tab, "Order 201 × Wool rug")
  expect tab.has_text(css(".stranded"), "Order 201 would be left with no Product.")
}

test "redoing the deletion of the picked row ends its preview" {
  tab = open_page()
  tab.click("Delete from the sample")
  tab.click("Undo")
  pick(tab, "Order 203")
  tab.click("Redo")
  expect verdict(tab) == "Pick any row to see what deleting it would do."
}
