import json
import test_tabs { BrowserTab, TabStorageArea, css, open_tab, role, wait }
import ./driver {
  box, open_file, open_shop, rename, save_as_file, save_elsewhere, saved, sketch_menu, table_names,
  verdict,
}
import ./pointer { Place, drag, middle_of }
import ./rules/fixtures { boxes }

with test_tabs

test "a blank sketch says what to do, and a reload keeps what's drawn on it" {
  tab = open_shop()
  sketch_menu(tab, "Start a blank one")
  expect tab.is_visible("A blank sheet") and tab.is_visible("There are no tables yet.")
  tab.click("Add box")
  tab.type("Name", "Ship")
  tab.reload()
  expect table_names(tab) == ["ships"] and not tab.is_visible("A blank sheet")
}

test "opening an example ends the preview, and can be undone for good" {
  tab = open_shop()
  sketch_menu(tab, "Forum example")
  expect table_names(tab) == ["users", "posts", "tags", "comments", "posts_tags"]
  expect verdict(tab) == "Pick any row to see what deleting it would do."
  tab.click("Undo")
  tab.reload()
  expect table_names(tab)[0] == "customers"
}

test "two tabs share the sketch, and Undo in one can't erase the other's work" {
  first = open_shop()
  second = open_tab("/")
  first.click("Edit customers")
  first.type("Name", "Client")
  second.click("Edit clients")
  second.click("Remove box")
  expect table_names(first) == ["orders", "products", "reviews", "orders_products"]
  expect first.is_disabled("Undo") and first.count(css("#entity-name")) == 0
}

test "a saved file opens again, and one with a loose wire is refused" {
  tab = open_shop()
  file = save_as_file(tab)
  sketch_menu(tab, "Start a blank one")
  open_file(tab, file.replace(`"entity":3`, `"entity":9`))
  expect tab.is_visible("That file isn’t a sketch, so nothing was changed.")
  open_file(tab, file)
  expect table_names(tab).size == 5
}

test "a file of over a megabyte is refused, even if it holds a sketch" {
  tab = open_shop()
  open_file(tab, save_as_file(tab).pad_end(1_000_001))
  expect tab.is_visible("That file isn’t a sketch, so nothing was changed.")
}

test "damaged storage gives the shop, and says so" {
  tab = open_shop()
  tab.store(each(TabStorageArea.unsent, :local), "sketch", "\{", is_heard: false)
  tab.reload()
  expect tab.is_visible("Your saved sketch couldn’t be read, so here’s the shop.")
  expect table_names(tab)[0] == "customers"
}

test "a sketch that comes back off the screen is brought into view" {
  tab = open_shop()
  sketch_menu(tab, "Start a blank one")
  tab.scroll_by(css(".paper"), 0.0, 3000.0)
  tab.click("Undo")
  expect tab.bounding_box("Edit orders").overlaps(tab.bounding_box(css(".paper")))
}

// Another tab renames a box, and this one doesn't hear of it.
fn miss_a_change(tab: BrowserTab) {
  newer = saved(tab)?.replace("Review", "Note")
  save_elsewhere(tab, newer, is_heard: false)
}

test "a tab that missed another's change doesn't save over it" {
  tab = open_shop()
  rename(tab, "customers", "Client")
  miss_a_change(tab)
  tab.type("Name", "Buyer")
  tab.reload()
  expect table_names(tab)[..4] == ["buyers", "orders", "products", "notes"]
}

test "nothing that's done to a sketch or its rows erases a change that was missed" {
  set_time_limit(120s)
  tab = open_shop()
  for _ in 0..2 { tab.click("Add box") }
  tab.click("Undo")
  miss_a_change(tab)
  tab.click(each("Add box", "Undo", "Redo", "Shuffle rows", "Delete from the sample"))
  tab.reload()
  expect table_names(tab).has("notes")
}

test "edits that couldn't be saved stay on the page, and are saved with the next one" {
  tab = open_shop()
  rename(tab, "customers", "Client")
  tab.set_storage_full(true)
  rename(tab, "orders", "Sale")
  expect tab.has_text(css("body"), "Your changes couldn't be saved on this device.")
  tab.set_storage_full(false)
  rename(tab, "reviews", "Note")
  tab.reload()
  expect table_names(tab)[..4] == ["clients", "sales", "products", "notes"]
}

// A test can't kill its browser. Of the storage areas, only this one is on disk after each save.
test "the sketch is kept where it outlasts a crash" {
  tab = open_shop()
  rename(tab, "customers", "Client")
  expect saved(tab)?.contains("Client") == true
}

test "a sketch that an earlier version kept still opens, and can be worked on" {
  tab = open_shop()
  tab.store(
    :local,
    "sketch",
    `{"entities":[[5,{"name":"Ship","spot":{"x":0,"y":0}}]],"wires":[]}`,
    is_heard: false,
  )
  tab.reload()
  expect table_names(tab) == ["ships"]
  expect verdict(tab) == "Pick any row to see what deleting it would do."
  rename(tab, "ships", "Boat")
  tab.reload()
  expect table_names(tab) == ["boats"]
}

test "a click on an example doesn't cost people their sketch" {
  tab = open_shop()
  rename(tab, "customers", "Client")
  sketch_menu(tab, "Forum example")
  tab.reload()
  expect table_names(tab)[0] == "clients"
}

test "no file, and nothing in the Sketch menu, replaces someone's own sketch unasked" {
  set_time_limit(120s)
  tab = open_shop()
  rename(tab, "customers", "Client")
  own = saved(tab)
  tab.click("Sketch")
  items = tab.texts(role(:menuitem))
  tab.press("escape")
  expect items.has("Start a blank one")
  for item in items {
    sketch_menu(tab, css("[role=menuitem]", text: item))
    tab.press("escape")
    expect saved(tab) == own
  }

  open_file(tab, `{"entities":[],"wires":[]}`)
  tab.click("Keep mine")
  expect saved(tab) == own
}

test "someone's own sketch is replaced once they agree, and Undo brings it back" {
  tab = open_shop()
  rename(tab, "customers", "Client")
  sketch_menu(tab, "Forum example")
  tab.click("Replace it")
  expect table_names(tab)[0] == "users"
  tab.click("Undo")
  expect table_names(tab)[0] == "clients"
}

test "editing and Undo work in a browser that has never let the page save" {
  tab = open_shop()
  tab.set_storage_full(true)
  rename(tab, "customers", "Client")
  rename(tab, "orders", "Sale")
  tab.click("Undo")
  expect table_names(tab)[..2] == ["clients", "orders"]
}

test "a reload asks first while an edit isn't saved, and not once a save has worked" {
  tab = open_shop()
  tab.set_storage_full(true)
  rename(tab, "orders", "Sale")
  tab.reload()
  expect tab.browser_messages() == ["Leave site?"]

  // A test's tab always agrees to leave, so this gets back to where staying would have left it.
  tab.set_storage_full(true)
  rename(tab, "orders", "Sale")
  tab.set_storage_full(false)
  rename(tab, "reviews", "Note")
  tab.reload()
  expect tab.browser_messages() == ["Leave site?"]
  expect table_names(tab)[..4] == ["customers", "sales", "products", "notes"]
}

test "whatever was done, leaving asks just if it would lose a change to the sketch" {
  set_time_limit(120s)
  tab = open_shop()
  for _ in 0..2 { tab.click("Add box") }
  tab.click("Undo")
  tab.set_storage_full(true)
  steps = each(
    "Add box",
    "Undo",
    "Redo",
    "Shuffle rows",
    "Sketch, Forum example, Replace it",
    "Edit orders, Remove box, Shuffle rows, Sketch, Shop example, Keep mine",
  )
  for step in steps.split_text(", ") { tab.click(step) }
  shown = table_names(tab)
  tab.visit("/?again")
  expect tab.browser_messages().has("Leave site?") == (table_names(tab) != shown)
}

test "another tab's save neither takes an unsaved edit nor ends the asking" {
  tab = open_shop()
  rename(tab, "customers", "Client")
  newer = saved(tab)?.replace("Review", "Note")
  tab.set_storage_full(true)
  rename(tab, "orders", "Sale")
  save_elsewhere(tab, newer)
  expect table_names(tab).has("sales")
  tab.reload()
  expect tab.browser_messages() == ["Leave site?"]
}

const refusal = "Another tab has saved a different sketch, so your changes here aren’t saved."

fn rename_unsaved(tab: BrowserTab, name: Str) {
  tab.set_storage_full(true)
  rename(tab, "customers", name)
  tab.set_storage_full(false)
}

fn move_review(tab: BrowserTab) {
  drag(tab, middle_of(tab, box("reviews")), Place { target: box("reviews"), x: 150.0, y: 100.0 })
}

test "a tab with unsaved edits keeps them, and doesn't save them over another tab's" {
  set_time_limit(120s)
  first = open_shop()
  rename_unsaved(first, "Client")
  second = open_tab("/")
  second.click("Add box")
  move_review(first)
  theirs = ["customers", "orders", "products", "reviews", "records", "orders_products"].join(" ")
  expect table_names(second).join(" ") == theirs
  second.reload()
  expect table_names(second).join(" ") == theirs

  expect table_names(first) == ["clients", "orders", "products", "reviews", "orders_products"]
  expect first.has_text(css("body"), refusal)
  file = save_as_file(first)
  expect file.contains("Client") and not file.contains(`"x":210,"y":220`)
  first.reload()
  expect first.browser_messages() == ["Leave site?"] and table_names(first).join(" ") == theirs
}

test "on a phone that's said clear of the other notice, and said again at the next change" {
  tab = open_shop(390, 800)
  rename_unsaved(tab, "Client")
  save_elsewhere(tab, json.encode(boxes(["Ship"])))
  toast = css("[data-kind=error]", showing: refusal)
  tab.click("Add field")
  expect not tab.bounding_box(toast).overlaps(tab.bounding_box(role(:alert)))
  tab.click("Download mine")
  expect tab.downloads()[0].text().contains("Client") and tab.count(toast) == 0
  tab.click("Undo")
  expect tab.count(toast) == 1
}

test "if no other tab has saved, its next change saves those edits too" {
  first = open_shop()
  rename_unsaved(first, "Client")
  second = open_tab("/")
  move_review(first)
  expect table_names(second)[0] == "clients" and not first.has_text(css("body"), refusal)
  first.reload()
  expect first.browser_messages().is_empty() and table_names(first)[0] == "clients"
}

test "nothing that a tab with unsaved edits does erases another's save, heard of or not" {
  set_time_limit(120s)
  tab = open_shop()
  if each(false, true) { rename(tab, "orders", "Sale") }
  rename_unsaved(tab, "Client")
  theirs = json.encode(boxes(["Ship"]))
  save_elsewhere(tab, theirs, is_heard: each(false, true))
  for steps in [
    "Undo",
    "Redo",
    "Add box",
    "Shuffle rows",
    "Edit reviews, Add field, Remove box",
    "Sketch, Forum example, Replace it",
    "Sketch, Start a blank one",
  ] {
    for step in steps.split_text(", ") { tab.click(step) }
    expect saved(tab) == theirs
    expect tab.count(css("[data-kind=error]", showing: refusal)) == 1
    expect not table_names(tab).has("ships")
  }

  tab.reload()
  expect tab.browser_messages() == ["Leave site?"] and table_names(tab) == ["ships"]
}

test "a save goes ahead once storage has nothing of another tab's to lose" {
  set_time_limit(120s)
  tab = open_shop()
  rename(tab, "orders", "Sale")
  own = saved(tab)
  rename_unsaved(tab, "Client")
  miss_a_change(tab)
  tab.click("Add box")
  expect tab.has_text(css("body"), refusal)

  // The other tab undoes its change, or someone empties the site's storage.
  save_elsewhere(tab, if each(false, true) { own } else { none })
  tab.click("Undo")
  expect not tab.has_text(css("body"), refusal)
  tab.reload()
  expect tab.browser_messages().is_empty() and table_names(tab)[..2] == ["clients", "sales"]
}

test "a sketch isn't replaced if another tab has changed it unseen since the question was asked" {
  tab = open_shop()
  rename(tab, "customers", "Client")
  sketch_menu(tab, "Forum example")
  miss_a_change(tab)
  tab.click("Replace it")
  expect table_names(tab).has("notes") and tab.is_visible("Replace your sketch?")
  wait(1s)
  tab.click("Replace it")
  expect table_names(tab)[0] == "users"
}
