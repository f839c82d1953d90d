import test_tabs { BrowserTab, css, role }
import ./driver { box, columns, handle, is_in_view, is_untouched, open_shop, saved, table_names }
import ./pointer { click_at, drag, middle_of, near_corner, on_paper, pull, slide }

with test_tabs

fn pull_to_bare_paper(tab: BrowserTab, target: Str) {
  pull(tab, near_corner(target), on_paper(960.0, 440.0))
}

test "a box follows the pointer, and its move is one step for Undo" {
  tab = open_shop()
  before = tab.bounding_box(box("reviews"))
  pull_to_bare_paper(tab, box("reviews"))
  held = tab.bounding_box(box("reviews"))
  expect (held.x - 950.0).abs() <= 5.0
  tab.pointer_up()
  expect tab.bounding_box(box("reviews")) == held
  tab.click("Undo")
  expect tab.bounding_box(box("reviews")) == before and tab.is_disabled("Undo")
}

test "a mouse that strays 5 pixels clicks a box, and one that strays 6 moves it" {
  tab = open_shop(1440, 900)
  (before, middle) = (tab.bounding_box(box("reviews")), middle_of(tab, box("reviews")))
  drag(tab, middle, middle.plus(5.0, 0.0))
  expect tab.texts(css("aside h2")) == ["Review"]
  expect tab.bounding_box(box("reviews")) == before and is_untouched(tab)

  tab.reload()
  drag(tab, middle, middle.plus(6.0, 0.0))
  after = tab.bounding_box(box("reviews"))
  expect ((after.x - before.x).round(), after.y) == (10.0, before.y)
  expect saved(tab)?.contains(`"x":220,"y":220`) == true
  tab.click("Undo")
  expect tab.bounding_box(box("reviews")) == before and tab.is_disabled("Undo")
}

test "dragging the bare paper leaves a panel open, and a click on it closes the panel" {
  tab = open_shop(1440, 900)
  tab.click("Edit customers")
  drag(tab, on_paper(10.0, 10.0), on_paper(60.0, 10.0))
  expect tab.texts(css("aside h2")) == ["Customer"]
  click_at(tab, on_paper(10.0, 10.0))
  expect tab.texts(css("aside h2")) == ["Ada Okafor"] and is_untouched(tab)
}

test "a wire is drawn to another box, or back to its own" {
  tab = open_shop()
  tab.drag(handle("products"), box("reviews"))
  expect columns(tab, "reviews").last() == "product_sku text"
  expect tab.is_visible("Product – Review")
  tab.drag(handle("orders"), box("orders"))
  expect columns(tab, "orders").last() == "parent_order_id integer?"
}

test "a wire that's dropped on the paper gets a new box, and one that's dropped outside is lost" {
  tab = open_shop()
  tab.drag(handle("products"), css(".verdict"))
  expect tab.is_disabled("Undo")
  pull_to_bare_paper(tab, handle("products"))
  expect tab.count(css(".loose")) == 1
  tab.pointer_up()
  expect columns(tab, "records").last() == "product_sku text" and tab.is_focused("Name")
  expect tab.count(css(".loose")) == 0
}

test "a click on the handle offers the boxes to wire to" {
  tab = open_shop()
  tab.click(handle("products"))
  tab.click(role(:menuitem, "Review"))
  expect columns(tab, "reviews").last() == "product_sku text"
}

test "a touch that the browser cancels moves nothing" {
  tab = open_shop(1280, 800, has_touch: true)
  before = tab.bounding_box(box("reviews"))
  tab.finger_down(box("reviews"), 30.0, 10.0)
  slide(tab, on_paper(20.0, 20.0))
  expect tab.bounding_box(box("reviews")) != before
  tab.cancel_touch()
  expect tab.bounding_box(box("reviews")) == before and tab.is_disabled("Undo")
}

test "Escape cancels a drag, and so does undoing the box that's held" {
  tab = open_shop()
  for target in [box("reviews"), handle("reviews")] {
    pull_to_bare_paper(tab, target)
    tab.press("escape")
    tab.pointer_up()
    expect tab.is_disabled("Undo")
  }

  tab.click("Add box")
  tab.click("Edit records")
  pull_to_bare_paper(tab, handle("records"))
  tab.press("ctrl+z")
  tab.pointer_up()
  expect tab.count(css(".box")) == 5 and tab.count(css(".loose")) == 0
}

// Draws a wire from a box's +, and holds it this far from the target's middle.
fn hold_wire(tab: BrowserTab, from: Str, target: Str, dx: F64 = 0.0, dy: F64 = 0.0) {
  pull(tab, middle_of(tab, handle(from)), middle_of(tab, target).plus(dx, dy))
}

test "a wire that's dropped just off the middle of a + goes to that box" {
  tab = open_shop(1440, 900)
  (dx, dy) = each((0.0, -2.0), (2.0, 0.0))
  hold_wire(tab, "products", handle("reviews"), dx, dy)
  tab.pointer_up()
  expect columns(tab, "reviews").last() == "product_sku text" and table_names(tab).size == 5
  expect is_in_view(tab, box("orders_products"))
}

test "a wire that's dropped on a linking table, a tag or a zoom button changes nothing" {
  tab = open_shop(1440, 900)
  for target in [box("orders_products"), "Edit wire Customer – Order", "Zoom in"] {
    hold_wire(tab, "reviews", target)
    tab.pointer_up()
    expect is_untouched(tab)
  }

  pull_to_bare_paper(tab, handle("reviews"))
  tab.pointer_up()
  expect columns(tab, "records").last() == "review_id integer"
}

// A target's middle, and then the points just inside its corners.
fn spots_on(tab: BrowserTab, target: Str) -> List<(F64, F64)> {
  size = tab.bounding_box(target)
  (dx, dy) = (size.width / 2.0 - 1.0, size.height / 2.0 - 1.0)
  [(0.0, 0.0), (-dx, -dy), (dx, -dy), (-dx, dy), (dx, dy)]
}

test "at any zoom, all of a box and its + light it up, and take the wire" {
  set_time_limit(120s)
  tab = open_shop(1440, 900)
  tab.click(each("Show all", "Zoom out"))
  for (target, name, column) in [
    (box("reviews"), "reviews", "customer_id integer"),
    (handle("orders"), "orders", "customer_id_2 integer"),
  ] {
    for (dx, dy) in spots_on(tab, target) {
      hold_wire(tab, "customers", target, dx, dy)
      expect tab.texts(css(".box.selected code")) == [name]
      tab.pointer_up()
      expect columns(tab, name).last() == column and table_names(tab).size == 5
      tab.click("Undo")
    }
  }
}

test "nothing else that's drawn in the diagram takes a wire, or lets it through to the paper" {
  set_time_limit(120s)
  tab = open_shop(1440, 900)
  paper = tab.bounding_box(css(".paper"))
  controls = tab.bounding_boxes(css("#diagram button:not(.box *)"))
  expect controls.size == 12
  for it in controls {
    control = on_paper(it.x + it.width / 2.0 - paper.x, it.y + it.height / 2.0 - paper.y)
    drag(tab, middle_of(tab, handle("reviews")), control)
    expect is_untouched(tab)
  }

  for (dx, dy) in spots_on(tab, box("orders_products")) {
    hold_wire(tab, "reviews", box("orders_products"), dx, dy)
    tab.pointer_up()
    expect is_untouched(tab)
  }

  hold_wire(tab, "reviews", css(".wire:nth-child(2) .halo"), dx: -55.0)
  tab.pointer_up()
  expect is_untouched(tab)
}

test "a wire goes to what's on top, so a box under a linking table or a zoom button gets none" {
  set_time_limit(120s)
  tab = open_shop(1440, 900)
  cover = each(box("orders_products"), "Zoom in")
  if cover == "Zoom in" { tab.drag(box("reviews"), cover) } else { tab.drag(cover, box("reviews")) }
  before = saved(tab)
  expect tab.bounding_box(cover).overlaps(tab.bounding_box(box("reviews")))
  hold_wire(tab, "customers", cover)
  tab.pointer_up()
  expect saved(tab) == before
}
