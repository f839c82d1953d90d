// A tap or a pinch changes the sketch only in the way that it was aimed to.
import test_tabs { BrowserTab, css, role, wait }
import ./driver { box, box_dot, columns, handle, is_untouched, open_shop, saved, zoom_percent }
import ./pointer { Place, middle_of, pinned, slide, touch }

with test_tabs

test "a tap on a + offers the boxes to wire to, and waits for a choice" {
  set_time_limit(120s)
  (width, height) = each((844, 390), (390, 800))
  tab = open_shop(width, height, has_touch: true)
  before = tab.texts(css(".box li"))
  tab.tap(handle("reviews"))
  wait(1s)
  expect is_untouched(tab)
  expect tab.texts(role(:menuitem)) == ["Customer", "Order", "Product", "Itself"]
  tab.tap(role(:menuitem, "Product"))
  expect columns(tab, "products").last() == "review_id integer"
  expect tab.count(css(".box li")) == before.size + 1
}

// A finger seldom lifts where it landed, and the browser still calls it a tap.
fn tap_and_slide(tab: BrowserTab, target: Str, distance: F64) {
  from = touch(tab, target)
  if distance > 0.0 { slide(tab, from.plus(0.0, -distance)) }
  tab.finger_up()
  wait(1s)
}

test "on any screen, a tap on anything in the diagram opens just that, and changes nothing" {
  set_time_limit(120s)
  (width, height) = each((844, 390), (390, 800), (820, 1180))
  distance = each(0.0, 12.0)
  tab = open_shop(width, height, has_touch: true)
  tab.click("Show all")
  for (target, title, choice_count) in [
    (handle("customers"), "Customer", 4),
    (handle("orders"), "Order", 4),
    (handle("products"), "Product", 4),
    (handle("reviews"), "Review", 4),
    (box("orders"), "Order", 0),
    ("Edit wire Customer – Review", "Customer – Review", 0),
    (box("orders_products"), "Order – Product", 0),
  ] {
    // This scrolls back to the top.
    tab.focus("Help")
    tap_and_slide(tab, target, distance)
    expect is_untouched(tab)
    expect (tab.texts(css("aside h2")), tab.count(role(:menuitem))) == ([title], choice_count)
    tab.press("escape")
  }
}

test "a tap on the bare paper closes the panel" {
  tab = open_shop(390, 800, has_touch: true)
  tab.tap("Edit customers")
  expect tab.texts(css("aside h2")) == ["Customer"]
  tab.finger_down(css(".paper"), 10.0, 10.0)
  tab.finger_up()
  wait(1s)
  expect tab.texts(css("aside h2")) == ["Ada Okafor"] and is_untouched(tab)
}

fn where_is(tab: BrowserTab, name: Str) -> Place { pinned(tab, middle_of(tab, box(name))) }

// Brings fingers 1 and 2 to half their distance, and lifts them.
fn pinch(tab: BrowserTab, first: Place, second: Place) {
  (dx, dy) = ((second.x - first.x) / 4.0, (second.y - first.y) / 4.0)
  slide(tab, first.plus(dx, dy), finger: 1)
  slide(tab, second.plus(-dx, -dy), finger: 2)
  for finger in [1, 2] { tab.finger_up(finger) }
}

test "a pinch on two boxes zooms, and one finger still drags a box or a wire" {
  tab = open_shop(390, 800, has_touch: true)
  expect zoom_percent(tab).round() == 70.0
  pinch(tab, touch(tab, box("customers")), touch(tab, box("reviews"), finger: 2))
  expect zoom_percent(tab).round() == 35.0 and is_untouched(tab)

  (still, from) = (where_is(tab, "customers"), touch(tab, box("reviews")))
  slide(tab, from.plus(0.0, 35.0))
  tab.finger_up()
  expect (where_is(tab, "reviews").y - from.y).round() == 35.0
  _ = touch(tab, handle("reviews"))
  slide(tab, still)
  tab.finger_up()
  expect columns(tab, "customers").last() == "review_id integer"
  expect where_is(tab, "customers").x == still.x
}

// One of each kind of thing in the diagram.
fn places() -> List<Text> {
  [
    css(".paper"),
    box("customers"),
    handle("reviews"),
    box("orders_products"),
    box_dot("Kettle"),
    "Edit wire Customer – Review",
    "Each Order has exactly one Customer",
    "Show all",
  ]
}

test "two fingers zoom and change nothing, wherever each lands" {
  set_time_limit(120s)
  tab = open_shop(820, 1180, has_touch: true)
  all = places()
  step = each(1, 4, 7)
  for at, first in all {
    before = zoom_percent(tab)
    pinch(tab, touch(tab, first), touch(tab, all[(at + step) % all.size], finger: 2))
    expect (zoom_percent(tab) * 100.0 / before).round() == 50.0
    expect is_untouched(tab) and tab.count(role(:menu)) == 0
    tab.click("Show all")
  }
}

test "a second finger takes back a drag, and none starts again until all have lifted" {
  set_time_limit(120s)
  tab = open_shop(820, 1180, has_touch: true)
  from = touch(tab, each(box("reviews"), handle("reviews")))
  slide(tab, from.plus(60.0, 90.0))
  _ = touch(tab, box("products"), finger: 2)
  expect tab.count(css(".loose")) == 0
  tab.finger_up(2)
  slide(tab, from.plus(60.0, 130.0))
  again = touch(tab, each(box("orders"), handle("orders")), finger: 2)
  tab.finger_up(1)
  slide(tab, again.plus(0.0, 200.0), finger: 2)
  tab.finger_up(2)
  expect is_untouched(tab)
}

test "however a finger's touch ends, the next one is a drag and no pinch" {
  set_time_limit(120s)
  tab = open_shop(820, 1180, has_touch: true)
  tab.click("Add box")
  _ = touch(tab, box("records"))
  if each(false, true) {
    tab.cancel_touch()
  } else {
    // What it was on goes, so the diagram doesn't hear it lift.
    tab.press_in("Help", "ctrl+z")
    tab.finger_move(css(".verdict"), 5.0, 5.0)
    tab.finger_up()
  }

  (before, from) = (saved(tab), touch(tab, box("reviews")))
  slide(tab, from.plus(0.0, 60.0))
  tab.finger_up()
  expect saved(tab) != before
}
