// The rule Hand over.
import test_tabs { BrowserTab, css }
import ./driver { open_page, sketch_menu, sql_text }

with test_tabs

fn choose(tab: BrowserTab, wire: Str, rule: Str) {
  tab.click("Edit wire {wire}")
  tab.click(css(".rule button", text: rule))
}

fn shop_with_stand_in() -> BrowserTab {
  tab = open_page()
  choose(tab, "Customer – Order", "hand over")
  tab
}

fn chosen_rules(tab: BrowserTab) -> List<Text> { tab.texts(css(".rule [aria-pressed=true]")) }

test "the wire's sentence names the stand-in, and the rows are as before" {
  tab = open_page()
  tab.press("escape")
  before = tab.texts(css(".sample td"))
  choose(tab, "Customer – Order", "hand over")
  expect tab.texts(css(".consequence"))
    == ["Deleting one Customer hands its orders over to Ada Okafor"]
  expect tab.texts(css(".tag")) == ["hand over", "cascade · block", "clear"]
  expect tab.texts(css(".sample td")) == before
}

test "both dialects give the column the stand-in's key as its default" {
  tab = shop_with_stand_in()
  tab.click("SQL")
  for dialect in ["SQLite", "PostgreSQL"] {
    tab.click(dialect)
    sql = sql_text(tab)
    expect sql.contains(`"customer_id" integer NOT NULL DEFAULT 101,`)
    expect sql.contains("ON DELETE SET DEFAULT")
      and sql.contains("-- This default is a made-up key.")
  }
}

test "the choice lapses on a one-to-one wire, and outlasts a reload and a file" {
  set_time_limit(120s)
  tab = shop_with_stand_in()
  tab.click(css(".at-finish button", text: "One"))
  expect tab.is_disabled(css(".rule button", text: "hand over")) and chosen_rules(tab) == ["Block"]
  expect tab.has_text(css(".rule"), "Only a one-to-many wire can hand over. Here no two rows may")
  expect not sql_text(tab).contains("DEFAULT")
  tab.reload()
  tab.click("Edit wire Customer – Order")
  tab.click(css(".at-finish button", text: "Many"))
  expect chosen_rules(tab) == ["Hand over"]

  sketch_menu(tab, "Save as a file")
  tab.add_file("shop.json", "application/json", tab.downloads()[0].text().bytes)
  sketch_menu(tab, "Start a blank one")
  tab.click("Replace it")
  tab.type("Sketch file", "shop.json")
  tab.click("Edit wire Customer – Order")
  expect chosen_rules(tab) == ["Hand over"]
}

test "neither reference of a linking table can hand over" {
  tab = open_page()
  tab.click("Edit wire Order – Product")
  for side in ["start", "finish"] {
    expect tab.is_disabled(css(".toward-{side} button", text: "hand over"))
    expect tab.has_text(css(".toward-{side}"), "Only a one-to-many wire can hand over. Here a pair")
  }
}
