// An example, a file or a blank sketch takes the place of the one that's open.
import test_tabs { css, role, wait }
import ./driver {
  miss_a_change, open_file, open_shop, rename, saved, sketch_menu, table_names, verdict,
}

with test_tabs

test "opening an example ends the preview, and can be undone for good" {
  tab = open_shop()
  sketch_menu(tab, "Forum example")
  expect table_names(tab) == ["users", "posts", "tags", "comments", "posts_tags"]
  expect verdict(tab) == "Pick any row to see what deleting it would do."
  tab.click("Undo")
  tab.reload()
  expect table_names(tab)[0] == "customers"
}

test "a click on an example doesn't cost people their sketch" {
  tab = open_shop()
  rename(tab, "customers", "Client")
  sketch_menu(tab, "Forum example")
  tab.reload()
  expect table_names(tab)[0] == "clients"
}

test "no file, and nothing in the Sketch menu, replaces someone's own sketch unasked" {
  set_time_limit(120s)
  tab = open_shop()
  rename(tab, "customers", "Client")
  own = saved(tab)
  tab.click("Sketch")
  items = tab.texts(role(:menuitem))
  tab.press("escape")
  expect items.has("Start a blank one")
  for item in items {
    sketch_menu(tab, css("[role=menuitem]", text: item))
    tab.press("escape")
    expect saved(tab) == own
  }

  open_file(tab, `{"entities":[],"wires":[]}`)
  tab.click("Keep mine")
  expect saved(tab) == own
}

test "someone's own sketch is replaced once they agree, and Undo brings it back" {
  tab = open_shop()
  rename(tab, "customers", "Client")
  sketch_menu(tab, "Forum example")
  tab.click("Replace it")
  expect table_names(tab)[0] == "users"
  tab.click("Undo")
  expect table_names(tab)[0] == "clients"
}

test "a sketch isn't replaced if another tab has changed it unseen since the question was asked" {
  tab = open_shop()
  rename(tab, "customers", "Client")
  sketch_menu(tab, "Forum example")
  miss_a_change(tab)
  tab.click("Replace it")
  expect table_names(tab).has("notes") and tab.is_visible("Replace your sketch?")
  wait(1s)
  tab.click("Replace it")
  expect table_names(tab)[0] == "users"
}
