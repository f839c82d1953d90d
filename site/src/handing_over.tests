// The rule Hand over.
import test_tabs { BrowserTab, css }
import ./driver {
  cells, choose, in_box, open_shop, pick, reopen_from_file, sketch_menu, sql_text, verdict,
}

with test_tabs

fn set_rule(tab: BrowserTab, wire: Str, rule: Str) {
  tab.click("Edit wire {wire}")
  choose(tab, "rule", rule)
}

fn shop_with_stand_in() -> BrowserTab {
  tab = open_shop()
  set_rule(tab, "Customer – Order", "hand over")
  tab
}

fn chosen_rules(tab: BrowserTab) -> List<Text> { tab.texts(css(".rule [aria-pressed=true]")) }

test "choosing Hand over names the stand-in in the wire's sentence, and leaves the rows alone" {
  tab = open_shop()
  tab.press("escape")
  before = tab.texts(css(".sample td"))
  set_rule(tab, "Customer – Order", "hand over")
  expect tab.texts(css(".consequence"))
    == ["Deleting one Customer hands its orders over to Ada Okafor"]
  expect tab.texts(css(".tag")) == ["hand over", "cascade · block", "clear"]
  expect tab.texts(css(".sample td")) == before
}

test "both dialects give a column that hands over the stand-in's key as its default" {
  tab = shop_with_stand_in()
  tab.click("SQL")
  for dialect in ["SQLite", "PostgreSQL"] {
    tab.click(dialect)
    sql = sql_text(tab)
    expect sql.contains(`"customer_id" integer NOT NULL DEFAULT 101,`)
    expect sql.contains("ON DELETE SET DEFAULT")
      and sql.contains("-- This default is a made-up key.")
  }
}

test "a choice of Hand over lapses on a one-to-one wire, and outlasts a reload and a file" {
  set_time_limit(120s)
  tab = shop_with_stand_in()
  choose(tab, "at-finish", "One")
  expect tab.is_disabled(css(".rule button", text: "hand over")) and chosen_rules(tab) == ["Block"]
  expect tab.has_text(css(".rule"), "Only a one-to-many wire can hand over. Here no two rows may")
  expect not sql_text(tab).contains("DEFAULT")
  tab.reload()
  tab.click("Edit wire Customer – Order")
  choose(tab, "at-finish", "Many")
  expect chosen_rules(tab) == ["Hand over"]

  reopen_from_file(tab)
  tab.click("Edit wire Customer – Order")
  expect chosen_rules(tab) == ["Hand over"]
}

test "neither reference of a linking table can hand over" {
  tab = open_shop()
  tab.click("Edit wire Order – Product")
  for side in ["start", "finish"] {
    expect tab.is_disabled(css(".toward-{side} button", text: "hand over"))
    expect tab.has_text(css(".toward-{side}"), "Only a one-to-many wire can hand over. Here a pair")
  }
}

test "the preview shows the rows that are handed over, and counts them apart" {
  tab = shop_with_stand_in()
  pick(tab, "Dev Patel")
  expect verdict(tab) == "Deleting Dev Patel: 1 row loses a reference, and 2 rows are handed over."
  expect tab.count(css("tr.gone")) == 1
  expect cells(tab, "orders", 1, ".fate-hand_over") == ["201", "204"]
  expect cells(tab, "orders", 3) == ["104 → 101", "103", "101", "104 → 101", "101", "101"]
  expect cells(tab, "reviews", 3, ".fate-clear") == ["104 → null"]
  expect tab.texts(css(".tag")) == ["2 handed over", "cascade · block", "1 cleared"]
  expect tab.count(in_box("orders", ".dot .fate-hand_over")) == 2
  expect tab.count(css(".wire.fate-hand_over")) == 1
  expect tab.texts(css(".tallies dt")) == ["vanish", "lose a reference", "handed over", "block it"]
  expect tab.texts(css(".tallies dd")) == ["0", "1", "2", "0"]
  expect tab.texts(css(".chain [aria-level='1']")) == [
    "Order 201 handed over by customer_id",
    "Order 204 handed over by customer_id",
    "Review 402 loses author_id",
  ]
}

test "deleting changes only the references that are handed over, and one Undo takes it back" {
  tab = shop_with_stand_in()
  totals = cells(tab, "orders", 2)
  pick(tab, "Dev Patel")
  tab.click("Delete from the sample")
  expect tab.texts(css(".sample h3 small")) == ["3 rows", "6 rows", "4 rows", "6 rows", "7 rows"]
  expect cells(tab, "orders", 3) == ["101", "103", "101", "101", "101", "101"]
  expect cells(tab, "orders", 2) == totals
  tab.click("Undo")
  expect cells(tab, "customers", 2).last() == "Dev Patel"
  expect cells(tab, "orders", 3) == ["104", "103", "101", "104", "101", "101"]
  expect cells(tab, "reviews", 3)[1] == "104"
}

test "an optional reference is handed over too, and nothing is if another row blocks" {
  set_time_limit(120s)
  tab = shop_with_stand_in()
  set_rule(tab, "Customer – Review", "hand over")
  pick(tab, "Cleo Marsh")
  expect verdict(tab) == "Deleting Cleo Marsh: 4 rows are handed over."
  expect cells(tab, "orders", 1, ".fate-hand_over") == ["202"]
  expect cells(tab, "reviews", 3) == ["103 → 101", "104", "103 → 101", "null", "103 → 101", "101"]

  set_rule(tab, "Customer – Review", "block")
  tab.press("escape")
  expect verdict(tab) == "Deleting Cleo Marsh: Blocked by 3 rows. Nothing changes."
  expect cells(tab, "reviews", 1, ".fate-block") == ["401", "403", "405"]
  expect cells(tab, "orders", 3, ".fate-hand_over") == ["103"]
  expect tab.texts(css(".tag")) == ["1 would hand over", "cascade · block", "3 block"]
  expect tab.count(css(".box .spared.fate-hand_over")) == 1
  expect tab.texts(css(".chain [aria-level='1']"))[0] == "Order 202 would hand over customer_id"
  expect not tab.has_text(css(".refusal"), "stand-in")
}

test "a linking table that's made a box can hand its rows over" {
  set_time_limit(120s)
  tab = open_shop()
  tab.click("Edit orders_products")
  tab.click("Make it a box")
  set_rule(tab, "Product – Order Product", "hand over")
  pick(tab, "Wool rug")
  expect verdict(tab) == "Deleting Wool rug: 3 rows are handed over."
  expect cells(tab, "order_products", 1, ".fate-hand_over") == ["501", "502", "504"]
  expect cells(tab, "order_products", 3, ".fate-hand_over").all(it => it == "PRO-304 → PRO-301")
  expect sql_text(tab).contains("DEFAULT 'PRO-301'")
}

test "a row that the deletion takes anyway isn't handed over" {
  tab = open_shop()
  sketch_menu(tab, "Forum example")
  set_rule(tab, "User – Comment", "hand over")
  pick(tab, "Cleo Marsh")
  expect cells(tab, "posts", 2, ".gone") == ["On bread"]
  expect cells(tab, "comments", 1, ".fate-hand_over") == ["403", "406"]
  expect cells(tab, "comments", 4, ".fate-hand_over") == ["103 → 101", "103 → 101"]
}

test "the stand-in's own rows block its deletion, and once it has gone, so do other rows" {
  set_time_limit(120s)
  tab = shop_with_stand_in()
  tab.press("escape")
  expect verdict(tab) == "Deleting Ada Okafor: Blocked by 3 rows. Nothing changes."
  expect tab.has_text(css(".refusal"), "Ada Okafor is the stand-in and would be deleted")
  expect cells(tab, "orders", 3, ".fate-block") == ["101", "101", "101"]
  expect tab.texts(css(".tag"))[0] == "3 block"
  for label in ["Order 203", "Order 205", "Order 206", "Ada Okafor"] {
    pick(tab, label)
    tab.click("Delete from the sample")
  }

  pick(tab, "Dev Patel")
  expect verdict(tab) == "Deleting Dev Patel: Blocked by 2 rows. Nothing changes."
  expect tab.has_text(css(".refusal"), "Ada Okafor is the stand-in and has been deleted")
  expect not tab.is_visible("Delete from the sample")
}
