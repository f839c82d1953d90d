// A script or an assistive tool may send clicks with no key or pointer press.
import test_tabs { BrowserTab, open_tab }
import ./driver { open_shop, table_names }

with test_tabs

fn send_clicks(tab: BrowserTab, targets: [Str]) {
  for target in targets { tab.fire_event(target, "click") }
}

test "plain clicks on an example bring up the question, and can answer it" {
  tab = open_shop(1440, 900)
  send_clicks(tab, ["Add box", "Sketch", "Forum example"])
  expect tab.is_visible("Replace your sketch?")
  send_clicks(tab, ["Replace it"])
  expect table_names(tab) == ["users", "posts", "tags", "comments", "posts_tags"]
}
