// A double click or tap adds a box only if both of its presses were on bare paper.
import test_tabs { BrowserTab, css, role, wait }
import ./driver { box, columns, open_shop, rename, sketch_menu, table_names }
import ./pointer { click_at, drag, on_paper }

with test_tabs

test "a double click on Keep mine or Replace it adds no box, and one on the paper does" {
  tab = open_shop(1440, 900)
  rename(tab, "customers", "Client")
  own = table_names(tab)
  expect own == ["clients", "orders", "products", "reviews", "orders_products"]
  sketch_menu(tab, "Forum example")
  tab.double_click("Keep mine")
  expect table_names(tab) == own
  sketch_menu(tab, "Start a blank one")
  tab.double_click("Replace it")
  expect table_names(tab).is_empty()
  tab.click("Undo")
  expect table_names(tab) == own
  tab.point_at(css(".paper"), 900.0, 450.0)
  tab.double_click(css(".paper"))
  expect table_names(tab).size == 6
}

test "a double click in a mark's menu changes just the mark" {
  tab = open_shop(1440, 900)
  tab.click("Each Order has exactly one Customer")
  tab.double_click(role(:menuitemradio, "Each Order has at most one Customer"))
  expect columns(tab, "orders").last() == "customer_id integer?" and table_names(tab).size == 5
}

// A test's taps are never a double one to the browser, so this sends the event that would follow.
test "a double tap on Start a blank one leaves no box, and one on the paper adds one" {
  tab = open_shop(390, 800, has_touch: true)
  tab.tap("Sketch")
  for (first, count) in [("Start a blank one", 0), (css(".paper"), 1)] {
    for target in [first, css(".paper")] { tab.tap(target) }
    tab.fire_event(css(".paper"), "dblclick")
    expect table_names(tab).size == count
  }
}

test "whatever closes over the paper at a click, a double click on it adds no box" {
  set_time_limit(120s)
  tab = open_shop(1440, 900)
  rename(tab, "customers", "Client")
  for steps in [
    "Sketch, Save as a file",
    "Sketch, Company example, Keep mine",
    "Each Order has exactly one Client, Each Order has at most one Client",
    "Help, Done",
    "Sketch, Shop example, Replace it",
    "Sketch, Forum example",
  ] {
    // A click on the paper that came earlier is no half of it.
    press(tab, :paper)
    targets = steps.split_text(", ").list()
    for target in targets[..targets.size - 1] { tab.click(target) }
    tab.double_click(targets[targets.size - 1])
    expect not table_names(tab).has("records")
    wait(1s)
  }
}

type Press = paper | pan | box | tag | zoom_button | outside

fn press(tab: BrowserTab, kind: Press) {
  match kind {
    :paper => click_at(tab, on_paper(10.0, 10.0))
    :pan => drag(tab, on_paper(10.0, 10.0), on_paper(30.0, 10.0))
    :box => tab.click(box("orders"))
    :tag => tab.click("Edit wire Customer – Order")
    :zoom_button => tab.click("Show all")
    :outside => tab.click(css("h1"))
  }
}

test "wherever the first of two presses was, they add a box just if both were clicks on the paper" {
  set_time_limit(120s)
  tab = open_shop(1440, 900)
  second = each(Press.paper, :pan)
  for first in Press.all {
    for kind in [Press.paper, first, second] { press(tab, kind) }
    tab.fire_event(css(".paper"), "dblclick")
    is_added = table_names(tab).has("records")
    expect is_added == (first == :paper and second == :paper)
    if is_added { tab.click("Undo") }
  }
}
