// The browser keeps the sketch from one visit to the next.
import test_tabs { BrowserTab, TabStorageArea }
import ./driver { open_shop, rename, save_elsewhere, saved, sketch_menu, table_names, verdict }

with test_tabs

test "a blank sketch says what to do, and a reload keeps what's drawn on it" {
  tab = open_shop()
  sketch_menu(tab, "Start a blank one")
  expect tab.is_visible("A blank sheet") and tab.is_visible("There are no tables yet.")
  tab.click("Add box")
  tab.type("Name", "Ship")
  tab.reload()
  expect table_names(tab) == ["ships"] and not tab.is_visible("A blank sheet")
}

test "damaged storage gives the shop, and says so" {
  tab = open_shop()
  tab.store(each(TabStorageArea.unsent, :local), "sketch", "\{", is_heard: false)
  tab.reload()
  expect tab.is_visible("Your saved sketch couldn’t be read, so here’s the shop.")
  expect table_names(tab)[0] == "customers"
}

// A test can't kill its browser. Of the storage areas, only this one is on disk after each save.
test "the sketch is kept where it outlasts a crash" {
  tab = open_shop()
  rename(tab, "customers", "Client")
  expect saved(tab)?.contains("Client") == true
}

fn keep_ship_as_earlier_version(tab: BrowserTab) {
  ship = `{"entities":[[5,{"name":"Ship","spot":{"x":0,"y":0}}]],"wires":[]}`
  tab.store(:local, "sketch", ship, is_heard: false)
}

test "a sketch that an earlier version kept still opens, and can be worked on" {
  tab = open_shop()
  keep_ship_as_earlier_version(tab)
  tab.reload()
  expect table_names(tab) == ["ships"]
  expect verdict(tab) == "Pick any row to see what deleting it would do."
  rename(tab, "ships", "Boat")
  tab.reload()
  expect table_names(tab) == ["boats"]
}

test "a damaged save gives the sketch that an earlier version kept, and says so" {
  tab = open_shop(1440, 900)
  keep_ship_as_earlier_version(tab)
  save_elsewhere(tab, "\{", is_heard: false)
  tab.reload()
  expect table_names(tab) == ["ships"]
  expect tab.is_visible("Your saved sketch couldn’t be read, so here’s an earlier one.")
}
