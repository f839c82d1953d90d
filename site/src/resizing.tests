import json
import test_tabs { BrowserTab, css }
import ./driver {
  box, is_in_view, open_file, open_shop, open_sketch, save_elsewhere, sketch_menu, table_names,
}
import ./rules/fixtures { boxes }
import ./rules/sketch { Spot }

with test_tabs

test "narrowing and widening the window keep the SQL tab and the focus" {
  tab = open_shop()
  tab.resize(1440, 900)
  tab.click("SQL")
  tab.click("Edit customers")
  tab.click("Name")
  for width in [600, 1440] {
    tab.resize(width, 900)
    expect tab.is_visible("schema.sql") and tab.is_focused("Name")
  }
}

test "narrowing a large window to 390 pixels shows the whole diagram, and nothing sticks out" {
  tab = open_shop()
  tab.resize(390, 800)
  tab.click("Edit orders_products")
  expect not tab.overflows_horizontally(css("html"))
  expect tab.bounding_boxes(css(".box")).all(it => it.x >= 0.0 and it.x + it.width <= 390.0)
}

test "wherever the focus is, the page shows the same after each change of layout" {
  set_time_limit(120s)
  tab = open_shop()
  tab.click("SQL")
  tab.press_in(css("[role=tree]"), "left")
  before = tab.texts(css(".box, aside, .results"))
  for target in [
    "Edit orders",
    "Edit wire Order – Product",
    css("[role=tree]"),
    "SQL",
    "Copy code",
  ] {
    tab.focus(target)
    for (width, height) in [(600, 900), (1500, 900), (1500, 450), (1500, 900)] {
      tab.resize(width, height)
      expect tab.is_focused(target) and tab.texts(css(".box, aside, .results")) == before
    }
  }
}

test "resizing the window leaves the caret where it was in a name" {
  tab = open_shop()
  tab.click("Edit orders")
  tab.press_in("Name", "end")
  for width in [600, 1500] {
    tab.press("left")
    tab.resize(width, 900)
    tab.press("backspace")
  }

  expect tab.value("Name") == "Odr"
}

// A box is 220 pixels wide at full size, and 154 at 70%.
fn expect_legible(tab: BrowserTab, first_table: Str, width: F64 = 154.0) {
  first = box(first_table)
  expect tab.bounding_box(first).width.round() == width and is_in_view(tab, first)
}

test "on a phone the shop opens at 70% on its first box, and fitting it shows every table" {
  tab = open_shop(390, 800)
  expect_legible(tab, "customers")
  for (width, height) in [(390, 500), (800, 390), (390, 800)] {
    tab.resize(width, height)
    expect_legible(tab, "customers")
  }

  expect not tab.overflows_horizontally(css("html"))
  tab.click("Show all")
  tab.resize(390, 760)
  expect table_names(tab).count(name => is_in_view(tab, box(name))) == 5
}

test "on a phone an example, a file or a saved sketch opens at 70% on its first box" {
  tab = open_shop(390, 800)
  sketch_menu(tab, "Company example")
  expect_legible(tab, "teams")

  var drawn = boxes(["Ship", "Port"])
  drawn.change_entity(0, it => it.spot = Spot { x: 3000, y: 2000 })
  open_file(tab, json.encode(drawn))
  expect_legible(tab, "ships")

  // No box of this one is in view until the page has framed it.
  drawn.change_entity(1, it => it.spot = Spot { x: 5000, y: 2000 })
  save_elsewhere(tab, json.encode(drawn), is_heard: false)
  tab.reload()
  expect_legible(tab, "ships")
}

test "a sketch that fits a phone opens at full size" {
  tab = open_sketch(boxes(["Ship"]), 390, 800)
  expect_legible(tab, "ships", width: 220.0)
}
