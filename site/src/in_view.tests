// What a change to the sketch might put out of sight is kept in view.
import test_tabs { css, role }
import ./driver {
  box, choose, handle, is_in_view, open_shop, open_sketch, sketch_menu, table_names,
}
import ./rules/fixtures { end, wired }

with test_tabs

test "the shop's linking table is in view after each of six new fields, and as they're undone" {
  set_time_limit(120s)
  tab = open_shop(1440, 900)
  tab.click("Edit {each("orders", "products")}")
  for step in ["Add field", "Undo"] {
    for _ in 0..6 {
      tab.click(step)
      expect table_names(tab).all(name => is_in_view(tab, box(name)))
    }
  }
}

test "keeping a linking table in view leaves a zoom that was chosen by hand or by a small window" {
  set_time_limit(120s)
  is_small = each(false, true)
  tab = if is_small { open_shop(740, 700) } else { open_shop(1440, 900) }
  tab.click("Edit orders")
  if not is_small { tab.click("Zoom in") }
  width = tab.bounding_box(box("orders")).width.round()
  expect is_in_view(tab, box("orders_products"))
  for step in ["Add field", "Remove field 2"] {
    for _ in 0..3 {
      tab.click(step)
      expect is_in_view(tab, box("orders_products"))
      expect tab.bounding_box(box("orders")).width.round() == width
    }
  }
}

test "a new field doesn't fetch a linking table that wasn't in view" {
  tab = open_shop(390, 800)
  tab.click("Edit customers")
  expect not is_in_view(tab, box("orders_products"))
  before = tab.bounding_box(box("customers")).x
  tab.click("Add field")
  expect tab.bounding_box(box("customers")).x == before
}

test "the diagram shrinks if that's the only way to keep two linking tables in view" {
  set_time_limit(120s)
  link = (end(0, "0..*"), end(1, "0..*"))
  tab = open_sketch(wired(["Post", "Tag"], [link, link]))
  tab.click("Edit posts")
  tab.scroll_by(css(".paper"), 1.0, 0.0)
  for _ in 0..8 {
    tab.click("Add field")
    expect ["posts_tags", "posts_tags_2"].all(name => is_in_view(tab, box(name)))
  }

  expect tab.bounding_box(box("posts")).width < 220.0
}

test "wiring Product to Review leaves the shop's linking table in view" {
  tab = open_shop(1440, 900)
  tab.drag(handle("products"), handle("reviews"))
  expect tab.is_visible("Product – Review") and is_in_view(tab, box("orders_products"))
}

test "a linking table stays in view as any wire is added, removed, undone and redone" {
  set_time_limit(120s)
  tab = open_shop(1440, 900)
  if each(false, true) { tab.scroll_by(css(".paper"), 0.0, 1.0) }
  (from, title) = each(
    ("customers", "Customer"),
    ("orders", "Order"),
    ("products", "Product"),
    ("reviews", "Review"),
  )
  for to in ["Customer", "Order", "Product", "Review"] {
    tab.click("Edit {from}")
    tab.click("Wire to…")
    for step in [role(:menuitem, if to == title { "Itself" } else { to }), "Remove wire"] {
      tab.click(step)
      expect is_in_view(tab, box("orders_products"))
    }
  }

  for step in ["Undo", "Undo", "Redo"] {
    tab.click(step)
    expect is_in_view(tab, box("orders_products"))
  }
}

test "a linking table stays in view when a wire that pushed it aside goes, alone or with its box" {
  set_time_limit(120s)
  tab = open_shop(1440, 900)
  tab.drag(handle("products"), box("reviews"))
  (opener, button) =
    each(("Edit wire Product – Review", "Remove wire"), ("Edit reviews", "Remove box"))
  tab.click(opener)

  // This leaves no room below the wire, where the table will go back to.
  (link, paper) = (tab.bounding_box(box("orders_products")), tab.bounding_box(css(".paper")))
  tab.scroll_by(css(".paper"), 0.0, link.y + 2.0 * link.height - paper.y - paper.height)
  expect is_in_view(tab, box("orders_products"))
  tab.click(button)
  expect is_in_view(tab, box("orders_products"))
}

test "a sketch that comes back off the screen is brought into view" {
  tab = open_shop()
  sketch_menu(tab, "Start a blank one")
  tab.scroll_by(css(".paper"), 0.0, 3000.0)
  tab.click("Undo")
  expect tab.bounding_box("Edit orders").overlaps(tab.bounding_box(css(".paper")))
}

test "a new linking table is brought into view" {
  tab = open_shop()
  tab.drag(handle("customers"), box("products"))
  choose(tab, "at-start", "Many")
  expect tab.bounding_box("Edit customers_products").overlaps(tab.bounding_box(css(".paper")))
}
