import test_tabs { css, role }
import ./driver { box, hold, is_in_view, is_untouched, open_shop, saved, table_names, zoom_percent }
import ./pointer { click_at, near_corner }

with test_tabs

test "keys add, remove and undo, but leave a field its own" {
  tab = open_shop()
  tab.press("n")
  expect tab.value("Name") == ""
  tab.press_in("Name", "n")
  tab.press_in("Name", "delete")
  expect table_names(tab).size == 6
  tab.click("Edit reviews")
  tab.press("delete")
  tab.press("delete")
  expect table_names(tab) == ["customers", "orders", "products", "ns", "orders_products"]
  tab.press("ctrl+z")
  expect table_names(tab).has("reviews")
  tab.click("Edit orders_products")
  tab.press("backspace")
  expect table_names(tab) == ["customers", "orders", "products", "reviews", "ns"]
}

test "the arrows move the box that has the focus" {
  tab = open_shop()
  before = tab.bounding_box("Edit reviews")
  tab.press_in("Edit reviews", "right")
  tab.press("up")
  after = tab.bounding_box("Edit reviews")
  expect ((after.x - before.x).round(), (after.y - before.y).round()) == (10.0, -10.0)
}

test "Escape closes the help, then the panel, then the preview" {
  tab = open_shop()
  tab.click("Edit reviews")
  tab.click("Help")
  expect tab.has_text(role(:dialog), "Show the whole diagram")
  for title in ["Review", "Ada Okafor", "Sketch it, then try to break it"] {
    tab.press("escape")
    expect tab.texts(css("aside h2")) == [title]
  }
}

test "holding an arrow doesn't push a removed box out of Undo's reach" {
  tab = open_shop()
  tab.click("Edit reviews")
  tab.press("delete")
  hold(tab, "Edit orders", "down")
  for _ in 0..2 { tab.click("Undo") }
  expect table_names(tab).has("reviews")
}

test "whichever keys are held on a table or in a field, they make one step for Undo" {
  set_time_limit(120s)
  tab = open_shop()
  tab.click("Add box")
  var versions = List<Text?>()
  for (target, key_names) in [
    ("Name of field 1", ["x", "y"]),
    ("Edit records", ["left", "up"]),
    ("Edit orders", ["right", "down"]),
    ("Edit orders_products", ["down", "left"]),
  ] {
    versions.push(saved(tab))
    for key_name in key_names { hold(tab, target, key_name) }
  }

  for version in reverse versions {
    tab.click("Undo")
    expect saved(tab) == version
  }
}

test "after zooming in, Tab brings a box at the edge into view" {
  tab = open_shop()
  for _ in 0..2 { tab.press_in("Zoom in", "enter") }
  tab.press_in("Edit orders", "tab")
  expect tab.is_focused("Edit products") and is_in_view(tab, box("products"))
}

test "whatever the keyboard reaches or moves in the diagram is in view" {
  set_time_limit(120s)
  tab = open_shop()
  for _ in 0..2 { tab.press_in("Zoom in", "enter") }
  tab.press_in("Help", "tab")
  while tab.count(css(".drawing :focus")) == 1 {
    expect is_in_view(tab, css(".drawing > :focus-within"))
    tab.press("tab")
  }

  expect tab.count(css("#diagram :focus")) == 1
  for (name, key_name) in [
    ("customers", "left"),
    ("orders", "up"),
    ("products", "right"),
    ("orders_products", "down"),
  ] {
    hold(tab, "Edit {name}", key_name, repeats: 8)
    expect is_in_view(tab, box(name))
  }
}

test "a click on a box at the edge leaves the diagram where it is" {
  tab = open_shop()
  tab.click("Zoom in")
  before = tab.bounding_box("Edit products")
  click_at(tab, near_corner("Edit products"))
  expect tab.bounding_box("Edit products") == before and not is_in_view(tab, "Edit products")
}

test "Zoom in stops at 200%, F shows every table, and ? opens the help" {
  tab = open_shop(1440, 900)
  for _ in 0..3 { tab.click("Zoom in") }
  expect zoom_percent(tab).round() == 200.0 and tab.is_disabled("Zoom in")
  expect not is_in_view(tab, box("customers"))
  tab.press_in("Edit orders", "f")
  expect table_names(tab).count(name => is_in_view(tab, box(name))) == 5 and is_untouched(tab)
  expect tab.count(role(:dialog)) == 0
  tab.press("?")
  expect tab.is_visible(role(:dialog, "How it works"))
}
