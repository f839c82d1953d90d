// Edits that couldn't be saved aren't lost unasked, and don't erase another tab's work.
import json
import test_tabs { BrowserTab, css, open_tab, role }
import ./driver {
  box, miss_a_change, open_shop, rename, save_as_file, save_elsewhere, saved, table_names,
}
import ./pointer { Place, drag, middle_of }
import ./rules/fixtures { boxes }

with test_tabs

test "edits that couldn't be saved stay on the page, and are saved with the next one" {
  tab = open_shop()
  rename(tab, "customers", "Client")
  tab.set_storage_full(true)
  rename(tab, "orders", "Sale")
  expect tab.has_text(css("body"), "Your changes couldn't be saved on this device.")
  tab.set_storage_full(false)
  rename(tab, "reviews", "Note")
  tab.reload()
  expect table_names(tab)[..4] == ["clients", "sales", "products", "notes"]
}

test "editing and Undo work in a browser that has never let the page save" {
  tab = open_shop()
  tab.set_storage_full(true)
  rename(tab, "customers", "Client")
  rename(tab, "orders", "Sale")
  tab.click("Undo")
  expect table_names(tab)[..2] == ["clients", "orders"]
}

test "a reload asks first while an edit isn't saved, and not once a save has worked" {
  tab = open_shop()
  tab.set_storage_full(true)
  rename(tab, "orders", "Sale")
  tab.reload()
  expect tab.browser_messages() == ["Leave site?"]

  // A test's tab always agrees to leave, so this gets back to where staying would have left it.
  tab.set_storage_full(true)
  rename(tab, "orders", "Sale")
  tab.set_storage_full(false)
  rename(tab, "reviews", "Note")
  tab.reload()
  expect tab.browser_messages() == ["Leave site?"]
  expect table_names(tab)[..4] == ["customers", "sales", "products", "notes"]
}

test "whatever was done, leaving asks just if it would lose a change to the sketch" {
  set_time_limit(120s)
  tab = open_shop()
  for _ in 0..2 { tab.click("Add box") }
  tab.click("Undo")
  tab.set_storage_full(true)
  steps = each(
    "Add box",
    "Undo",
    "Redo",
    "Shuffle rows",
    "Sketch, Forum example, Replace it",
    "Edit orders, Remove box, Shuffle rows, Sketch, Shop example, Keep mine",
  )
  for step in steps.split_text(", ") { tab.click(step) }
  before = table_names(tab)
  tab.visit("/?again")
  expect tab.browser_messages().has("Leave site?") == (table_names(tab) != before)
}

test "another tab's save neither takes an unsaved edit nor ends the asking" {
  tab = open_shop()
  rename(tab, "customers", "Client")
  newer = saved(tab)?.replace("Review", "Note")
  tab.set_storage_full(true)
  rename(tab, "orders", "Sale")
  save_elsewhere(tab, newer)
  expect table_names(tab).has("sales")
  tab.reload()
  expect tab.browser_messages() == ["Leave site?"]
}

const refusal = "Another tab has saved a different sketch, so your changes here aren’t saved."

fn rename_unsaved(tab: BrowserTab, name: Str) {
  tab.set_storage_full(true)
  rename(tab, "customers", name)
  tab.set_storage_full(false)
}

fn move_review(tab: BrowserTab) {
  drag(tab, middle_of(tab, box("reviews")), Place { target: box("reviews"), x: 150.0, y: 100.0 })
}

test "a tab with unsaved edits keeps them, and doesn't save them over another tab's" {
  set_time_limit(120s)
  first = open_shop()
  rename_unsaved(first, "Client")
  second = open_tab("/")
  second.click("Add box")
  move_review(first)
  theirs = ["customers", "orders", "products", "reviews", "records", "orders_products"].join(" ")
  expect table_names(second).join(" ") == theirs
  second.reload()
  expect table_names(second).join(" ") == theirs

  expect table_names(first) == ["clients", "orders", "products", "reviews", "orders_products"]
  expect first.has_text(css("body"), refusal)
  file = save_as_file(first)
  expect file.contains("Client") and not file.contains(`"x":210,"y":220`)
  first.reload()
  expect first.browser_messages() == ["Leave site?"] and table_names(first).join(" ") == theirs
}

test "on a phone a refused save is explained clear of the other notice, and again at a change" {
  tab = open_shop(390, 800)
  rename_unsaved(tab, "Client")
  save_elsewhere(tab, json.encode(boxes(["Ship"])))
  toast = css("[data-kind=error]", showing: refusal)
  tab.click("Add field")
  expect not tab.bounding_box(toast).overlaps(tab.bounding_box(role(:alert)))
  tab.click("Download mine")
  expect tab.downloads()[0].text().contains("Client") and tab.count(toast) == 0
  tab.click("Undo")
  expect tab.count(toast) == 1
}

test "Download mine has the latest of several changes that were refused" {
  tab = open_shop()
  rename_unsaved(tab, "Client")
  save_elsewhere(tab, json.encode(boxes(["Ship"])))
  for name in ["Buyer", "Patron"] { tab.type("Name", name) }
  tab.click("Download mine")
  expect tab.downloads()[0].text().contains("Patron")
}

test "if no other tab has saved, a tab's next change saves its unsaved edits too" {
  first = open_shop()
  rename_unsaved(first, "Client")
  second = open_tab("/")
  move_review(first)
  expect table_names(second)[0] == "clients" and not first.has_text(css("body"), refusal)
  first.reload()
  expect first.browser_messages().is_empty() and table_names(first)[0] == "clients"
}

test "nothing that a tab with unsaved edits does erases another's save, heard of or not" {
  set_time_limit(120s)
  tab = open_shop()
  if each(false, true) { rename(tab, "orders", "Sale") }
  rename_unsaved(tab, "Client")
  theirs = json.encode(boxes(["Ship"]))
  save_elsewhere(tab, theirs, is_heard: each(false, true))
  for steps in [
    "Undo",
    "Redo",
    "Add box",
    "Shuffle rows",
    "Edit reviews, Add field, Remove box",
    "Sketch, Forum example, Replace it",
    "Sketch, Start a blank one",
  ] {
    for step in steps.split_text(", ") { tab.click(step) }
    expect saved(tab) == theirs
    expect tab.count(css("[data-kind=error]", showing: refusal)) == 1
    expect not table_names(tab).has("ships")
  }

  tab.reload()
  expect tab.browser_messages() == ["Leave site?"] and table_names(tab) == ["ships"]
}

test "a save goes ahead once storage has nothing of another tab's to lose" {
  set_time_limit(120s)
  tab = open_shop()
  rename(tab, "orders", "Sale")
  own = saved(tab)
  rename_unsaved(tab, "Client")
  miss_a_change(tab)
  tab.click("Add box")
  expect tab.has_text(css("body"), refusal)

  // The other tab undoes its change, or someone empties the site's storage.
  save_elsewhere(tab, if each(false, true) { own } else { none })
  tab.click("Undo")
  expect not tab.has_text(css("body"), refusal)
  tab.reload()
  expect tab.browser_messages().is_empty() and table_names(tab)[..2] == ["clients", "sales"]
}
