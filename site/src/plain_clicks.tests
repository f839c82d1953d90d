// A script or an assistive tool may send clicks with no key or pointer press.
import json
import test_tabs { BrowserTab, css }
import ./driver { open_file, open_shop, table_names }
import ./rules/fixtures { boxes }

with test_tabs

fn send_clicks(tab: BrowserTab, targets: [Str]) {
  for target in targets { tab.fire_event(target, "click") }
}

test "plain clicks on an example bring up the question, and can answer it" {
  tab = open_shop(1440, 900)
  send_clicks(tab, ["Add box", "Sketch", "Forum example"])
  expect tab.is_visible("Replace your sketch?")
  send_clicks(tab, ["Replace it"])
  expect table_names(tab) == ["users", "posts", "tags", "comments", "posts_tags"]
}

test "each way to replace a sketch asks, and then does as it's told" {
  set_time_limit(120s)
  tab = open_shop(1440, 900)
  send_clicks(tab, ["Add box"])
  for (way, first_table) in [
    ("Sketch file", some("ships")),
    ("Start a blank one", none),
    ("Shop example", some("customers")),
    ("Company example", some("teams")),
  ] {
    for answer in ["Keep mine", "Replace it"] {
      own = table_names(tab)
      if way == "Sketch file" {
        open_file(tab, json.encode(boxes(["Ship"])))
      } else {
        send_clicks(tab, ["Sketch", way])
      }

      expect tab.is_visible("Replace your sketch?") and table_names(tab) == own
      send_clicks(tab, [answer])
      expect (table_names(tab) == own) == (answer == "Keep mine")
    }

    expect table_names(tab).first() == first_table
    expect not tab.has_text(css("body"), "This page changed")
    send_clicks(tab, ["Undo"])
  }
}
