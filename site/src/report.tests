import test_tabs { css, open_tab }
import ./driver {
  box_dot, cells, choose, in_box, open_shop, open_sketch, pick, sketch_menu, verdict,
}
import ./rules/fixtures { buyer_and_payer }

with test_tabs

test "the report counts the rows, and hangs each under its cause" {
  tab = open_shop()
  expect tab.texts(css(".tallies dd")) == ["7", "1", "0"]
  expect tab.texts(css(".chain [aria-level='1']")) == [
    "Order 203 vanishes",
    "Order 205 vanishes",
    "Order 206 vanishes",
    "Review 406 loses author_id",
  ]
  expect tab.texts(css(".chain .reached"))[..4]
    == ["Order 203", "Order 203 × Kettle", "Order 203 × Wool rug", "Order 205"]
}

test "deleting does what the preview showed, and can be taken back" {
  tab = open_shop()
  tab.click("Delete from the sample")
  expect cells(tab, "customers", 1) == ["102", "103", "104"]
  expect cells(tab, "orders", 1) == ["201", "202", "204"]
  expect cells(tab, "orders_products", 1) == ["201", "202", "204"]
  expect cells(tab, "reviews", 3) == ["103", "104", "103", "null", "103", "null"]
  tab.click("Undo")
  expect cells(tab, "orders", 1).size == 6 and tab.is_disabled("Undo")
  tab.click("Redo")
  tab.click("Restore rows")
  expect cells(tab, "orders", 1).size == 6 and not tab.is_visible("Restore rows")
}

test "a blocked row can be deleted once its blockers have gone" {
  tab = open_shop()
  pick(tab, "Kettle")
  expect tab.texts(css(".tallies dd")) == ["0", "0", "2"]
  expect not tab.is_visible("Delete from the sample")
  pick(tab, "Ada Okafor")
  tab.click("Delete from the sample")
  pick(tab, "Kettle")
  expect verdict(tab) == "Deleting Kettle: No other row is touched."
  tab.click("Delete from the sample")
  expect cells(tab, "products", 2) == ["Desk lamp", "Notebook", "Wool rug"]
  expect cells(tab, "customers", 1) == ["102", "103", "104"]
}

test "the report warns of an order that would be left empty" {
  tab = open_shop()
  pick(tab, "Order 201 × Wool rug")
  expect tab.has_text(css(".stranded"), "Order 201 would be left with no Product.")
}

test "the report warns of every stranded row" {
  tab = open_shop()
  tab.click("Edit orders_products")
  choose(tab, "toward-finish", "cascade")
  pick(tab, "Wool rug")
  expect tab.texts(css(".stranded")) == [
    "Order 201 would be left with no Product. Order 202 would be left with no Product. "
      + "The sketch requires one, but no reference column can enforce that.",
  ]
}

test "a blocked deletion's report says what would have happened" {
  tab = open_shop()
  tab.click("Edit orders_products")
  choose(tab, "toward-start", "block")
  tab.press("escape")
  expect tab.texts(css(".tallies dd")) == ["3", "1", "4"]
  expect tab.texts(css(".chain [aria-level='1']"))[2..]
    == ["Order 206 would vanish", "Review 406 would lose author_id"]
}

type Reset = reload | shuffle | new_rule | example | other_tab

test "deleted rows come back whenever the rows are made up afresh" {
  set_time_limit(120s)
  tab = open_shop()
  tab.click("Delete from the sample")
  match each(Reset.reload, :shuffle, :new_rule, :example, :other_tab) {
    :reload => tab.reload()
    :shuffle => tab.click("Shuffle rows")
    :new_rule => {
      tab.click("Edit wire Customer – Review")
      choose(tab, "rule", "cascade")
    }
    :example => sketch_menu(tab, "Shop example")
    :other_tab => {
      other = open_tab("/")
      other.click("Edit reviews")
      other.click("Remove box")
    }
  }

  expect cells(tab, "customers", 1) == ["101", "102", "103", "104"]
  expect not tab.is_visible("Restore rows")
}

test "redoing the deletion of the picked row ends its preview" {
  tab = open_shop()
  tab.click("Delete from the sample")
  tab.click("Undo")
  pick(tab, "Order 203")
  tab.click("Redo")
  expect verdict(tab) == "Pick any row to see what deleting it would do."
}

test "a dot in a box opens the row's report, and Delete then leaves the box alone" {
  tab = open_shop()
  tab.click(box_dot("Desk lamp"))
  expect tab.texts(css("aside h2")) == ["Desk lamp"] and tab.is_visible("Delete from the sample")
  tab.press("delete")
  expect tab.is_visible("Edit products")
}

test "however a row is picked, the panel is about that row until it's picked again" {
  set_time_limit(120s)
  tab = open_shop()
  (name, label) = each(("orders", "Order 202"), ("orders_products", "Order 202 × Wool rug"))
  line = ".sample[aria-label={name}] tbody tr:nth-child(2)"
  for way in [in_box(name, ".dot:nth-child(2)"), css("{line} .dot"), css("{line} td:last-child")] {
    tab.click("Edit reviews")
    tab.click(way)
    expect tab.texts(css("aside h2")) == [label]
    tab.click(way)
    expect tab.texts(css("aside h2")) == ["Sketch it, then try to break it"]
  }
}

test "each blocking line names its column, and a row that blocks twice counts once" {
  tab = open_sketch(buyer_and_payer(:block))
  pick(tab, "Customer 101")
  expect tab.texts(css(".chain [aria-level='1']")) == [
    "Order 203 blocks by buyer_id",
    "Order 205 blocks by buyer_id",
    "Order 206 blocks by buyer_id",
    "Order 204 blocks by payer_id",
    "Order 205 blocks by payer_id",
  ]
  expect tab.texts(css(".tallies dd")) == ["0", "0", "4"]
}

test "a long column's name leaves room for the name of the row that blocks" {
  tab = open_shop()
  tab.click("Edit orders_products")
  tab.type(css(".at-finish input"), "the product as it was first ordered")
  pick(tab, "Kettle")
  expect tab.bounding_boxes(css(".reached")).all(name => name.width > 60.0)
  expect tab.attribute(css(".chain [aria-posinset='1'] small"), "data-tip")
    == "blocks by the_product_as_it_was_first_ordered_sku"
}
