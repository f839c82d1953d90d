// A key or a click removes only what it was aimed at.
import test_tabs { BrowserTab, css }
import ./driver {
  box, box_dot, columns, handle, hold, in_box, open_shop, row_dot, saved, table_names,
}
import ./pointer { Place, click_at, drag, on_paper }

with test_tabs

test "Delete leaves the selected box alone while the focus is elsewhere" {
  set_time_limit(120s)
  tab = open_shop()
  tab.click("Edit customers")
  for target in [
    "Edit products",
    row_dot("Kettle"),
    box_dot("Ada Okafor"),
    "Sketch",
    "SQL",
    "Remove field 1",
  ] {
    for key_name in ["delete", "backspace"] { tab.press_in(target, key_name) }
    expect table_names(tab).size == 5
  }

  tab.click("Edit customers")
  tab.press("delete")
  expect table_names(tab) == ["orders", "products", "reviews", "orders_products"]
  tab.drag(handle("reviews"), box("products"))
  expect columns(tab, "products").last() == "review_id integer"
  tab.press("delete")
  expect table_names(tab) == ["orders", "products", "reviews", "orders_products"]
  expect columns(tab, "products").last() == "price decimal?"
}

fn boxes_and_wires(tab: BrowserTab) -> (Int, Int) {
  (tab.count(css(".box:not(.linking)")), tab.count(css(".tag")))
}

test "wherever Tab goes, Delete removes nothing unless that's the selected box or wire" {
  set_time_limit(120s)
  tab = open_shop()
  tab.click("SQL")
  own_stops = each("Edit customers", "Edit wire Order – Product, Edit orders_products")
    .split_text(", ")
    .list()
  tab.click(own_stops[0])
  tab.focus("Add box")
  while not tab.is_focused("Copy code") {
    if not own_stops.has(tab.name_of(css(":focus"))) { tab.press("delete") }
    expect boxes_and_wires(tab) == (4, 3)
    tab.press("tab")
  }
}

type Aim = box | box_by_keys | box_then_paper | box_then_title | line | tag | linking_table

test "from the selected box or wire, the paper or nothing, Delete removes just that" {
  set_time_limit(120s)
  tab = open_shop()
  for aim in Aim.all {
    // The focus starts out in the side panel, where it mustn't stay.
    tab.click("Edit reviews")
    tab.focus("Name")
    if aim is :box_then_paper | :box_then_title { tab.click("Edit customers") }
    match aim {
      :box => tab.click(in_box("customers", "li:first-child"))
      :box_by_keys => tab.press_in("Edit customers", "enter")
      :box_then_paper => {
        tab.focus("Name")
        drag(tab, on_paper(10.0, 10.0), on_paper(20.0, 20.0))
      }
      :box_then_title => tab.click(css("h1"))
      :line => click_at(tab, Place { target: css(".wire:nth-child(2) .halo"), x: 45.0, y: 0.0 })
      :tag => tab.click("Edit wire Order – Product")
      :linking_table => tab.click("Edit orders_products")
    }

    tab.press("backspace")
    expect table_names(tab) == match aim {
      :line | :tag | :linking_table => ["customers", "orders", "products", "reviews"]
      else => ["orders", "products", "reviews", "orders_products"]
    }

    tab.click("Undo")
  }
}

test "a double click on a field's X removes just that field, and two clicks remove two" {
  tab = open_shop()
  tab.click("Edit customers")
  tab.double_click("Remove field 1")
  expect columns(tab, "customers") == ["id integer", "city text?"]
  tab.click("Undo")
  expect columns(tab, "customers") == ["id integer", "name text?", "city text?"]
  for _ in 0..2 { tab.click("Remove field 1") }
  expect columns(tab, "customers") == ["id integer"]
}

test "whatever a button in the panel removes, a double click or a held Enter removes no more" {
  set_time_limit(120s)
  tab = open_shop()
  tab.click("Add box")
  for _ in 0..2 { tab.click("Add field") }
  all_there = (saved(tab), tab.texts(css(".sample h3")))
  for (opener, button) in [
    ("Edit records", "Remove field 1"),
    ("Edit records", "Remove field 2"),
    ("Edit records", "Remove field 3"),
    ("Edit records", "Remove box"),
    ("Edit orders_products", "Remove wire"),
    (row_dot("Order 203"), "Delete from the sample"),
  ] {
    for is_held in [false, true] {
      tab.click(opener)
      if is_held { hold(tab, button, "enter") } else { tab.double_click(button) }

      // Each removal is a step for Undo, so there was just one if one step brings everything back.
      tab.click("Undo")
      expect (saved(tab), tab.texts(css(".sample h3"))) == all_there
    }
  }
}
