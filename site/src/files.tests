// Saving a sketch as a file, and opening one.
import test_tabs
import ./driver { open_file, open_shop, save_as_file, sketch_menu, table_names }

with test_tabs

test "a saved file opens again, and one with a loose wire is refused" {
  tab = open_shop()
  file = save_as_file(tab)
  sketch_menu(tab, "Start a blank one")
  open_file(tab, file.replace(`"entity":3`, `"entity":9`))
  expect tab.is_visible("That file isn’t a sketch, so nothing was changed.")
  open_file(tab, file)
  expect table_names(tab).size == 5
}

test "a file of over a megabyte is refused, even if it holds a sketch" {
  tab = open_shop()
  open_file(tab, save_as_file(tab).pad_end(1_000_001))
  expect tab.is_visible("That file isn’t a sketch, so nothing was changed.")
}
