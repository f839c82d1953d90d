// A new field's type follows its name.
import test_tabs { BrowserTab }
import ./driver { add_field, columns, open_shop, save_elsewhere, saved }

with test_tabs

fn open_customer() -> BrowserTab {
  tab = open_shop()
  tab.click("Edit customers")
  tab
}

fn fields(tab: BrowserTab) -> List<Text> { columns(tab, "customers")[1..] }

test "a new field's type follows its name until one is chosen, and an old field's never does" {
  set_time_limit(120s)
  tab = open_customer()
  for name in ["joined on", "seen at", "is active", "login count", "nickname", ""] {
    add_field(tab, name)
  }

  tab.type("Type of field 8", "integer")
  tab.type("Name of field 8", "price")
  tab.type("Name of field 2", "total")
  expect fields(tab) == [
    "name text?", "total text?", "joined_on date?", "seen_at timestamp?", "is_active boolean?",
    "login_count integer?", "nickname text?", "price integer?",
  ]

  tab.type("Name of field 3", "joined online")
  expect tab.value("Type of field 3") == "text"
}

test "choosing the type that a new field has already stops the guessing, and is no step for Undo" {
  tab = open_customer()
  add_field(tab, "")
  tab.click("Type of field 3")
  tab.press("escape")
  tab.type("Name of field 3", "price")
  expect fields(tab)[2] == "price text?"
  for _ in 0..2 { tab.click("Undo") }
  expect fields(tab).size == 2 and tab.is_disabled("Undo")
}

test "a new field's type stops following its name once its panel is left, and not before" {
  set_time_limit(120s)
  tab = open_customer()
  add_field(tab, "price")
  (step, wanted) = each(
    ("Close", "decimal"),
    ("Edit orders", "decimal"),
    ("Edit customers", "integer"),
    ("Shuffle rows", "integer"),
    ("Field 3 is required", "integer"),
  )
  tab.click(step)
  tab.click("Edit customers")
  tab.type("Name of field 3", "stars")
  expect tab.value("Type of field 3") == wanted
}

test "removing a field, and undoing that, don't make another one follow its name" {
  tab = open_customer()
  add_field(tab, "note")
  tab.click("Remove field 1")
  tab.type("Name of field 2", "price")
  expect fields(tab) == ["city text?", "price decimal?"]
  for _ in 0..2 { tab.click("Undo") }
  tab.type("Name of field 2", "total")
  tab.type("Name of field 3", "stars")
  expect fields(tab) == ["name text?", "total text?", "stars integer?"]
}

test "a field in another box, or a change from another tab, doesn't make a type follow its name" {
  tab = open_shop()
  tab.click("Edit orders")
  add_field(tab, "note")
  tab.click("Edit customers")
  tab.type("Name of field 2", "total")
  expect fields(tab) == ["name text?", "total text?"]

  add_field(tab, "note")
  newer = saved(tab)?.replace(`{"name":"name"`, `{"name":"title"},{"name":"name"`)
  save_elsewhere(tab, newer)
  tab.type("Name of field 3", "amount")
  expect fields(tab) == ["title text?", "name text?", "amount text?", "note text?"]
}
