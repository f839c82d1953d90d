// A tap or a pinch changes the sketch only in the way that it was aimed to.
import test_tabs { css, role, wait }
import ./driver { columns, handle, is_untouched, open_shop }

with test_tabs

test "a tap on a + offers the boxes to wire to, and waits for a choice" {
  set_time_limit(120s)
  (width, height) = each((844, 390), (390, 800))
  tab = open_shop(width, height, has_touch: true)
  before = tab.texts(css(".box li"))
  tab.tap(handle("reviews"))
  wait(1s)
  expect is_untouched(tab)
  expect tab.texts(role(:menuitem)) == ["Customer", "Order", "Product", "Itself"]
  tab.tap(role(:menuitem, "Product"))
  expect columns(tab, "products").last() == "review_id integer"
  expect tab.count(css(".box li")) == before.size + 1
}
