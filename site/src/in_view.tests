// A linking table stays in view when fields or wires are added or removed.
import test_tabs { css }
import ./driver { box, handle, is_in_view, open_shop, open_sketch, table_names }
import ./rules/fixtures { end, wired }

with test_tabs

test "the shop's linking table is in view after each of six new fields, and as they're undone" {
  set_time_limit(120s)
  tab = open_shop(1440, 900)
  tab.click("Edit {each("orders", "products")}")
  for step in ["Add field", "Undo"] {
    for _ in 0..6 {
      tab.click(step)
      expect table_names(tab).all(name => is_in_view(tab, box(name)))
    }
  }
}

test "a zoom that was chosen by hand, or by a small window, is kept" {
  set_time_limit(120s)
  is_small = each(false, true)
  tab = if is_small { open_shop(740, 700) } else { open_shop(1440, 900) }
  tab.click("Edit orders")
  if not is_small { tab.click("Zoom in") }
  width = tab.bounding_box(box("orders")).width.round()
  expect is_in_view(tab, box("orders_products"))
  for step in ["Add field", "Remove field 2"] {
    for _ in 0..3 {
      tab.click(step)
      expect is_in_view(tab, box("orders_products"))
      expect tab.bounding_box(box("orders")).width.round() == width
    }
  }
}

test "one that wasn't in view isn't fetched" {
  tab = open_shop(390, 800)
  tab.click("Edit customers")
  expect not is_in_view(tab, box("orders_products"))
  before = tab.bounding_box(box("customers")).x
  tab.click("Add field")
  expect tab.bounding_box(box("customers")).x == before
}

test "the diagram shrinks if that's the only way to keep two in view" {
  set_time_limit(120s)
  link = (end(0, "0..*"), end(1, "0..*"))
  tab = open_sketch(wired(["Post", "Tag"], [link, link]))
  tab.click("Edit posts")
  tab.scroll_by(css(".paper"), 1.0, 0.0)
  for _ in 0..8 {
    tab.click("Add field")
    expect ["posts_tags", "posts_tags_2"].all(name => is_in_view(tab, box(name)))
  }

  expect tab.bounding_box(box("posts")).width < 220.0
}

test "wiring Product to Review leaves the shop's linking table in view" {
  tab = open_shop(1440, 900)
  tab.drag(handle("products"), handle("reviews"))
  expect tab.is_visible("Product – Review") and is_in_view(tab, box("orders_products"))
}
