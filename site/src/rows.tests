import test_tabs { css }
import ./driver { cells, open_shop, open_sketch, pick, sketch_menu, verdict }
import ./rules/fixtures { end, wired }

with test_tabs

test "the first screen shows what deleting a customer would do" {
  tab = open_shop()
  expect verdict(tab)
    == "Deleting Ada Okafor: Takes 7 other rows with it, and 1 row loses a reference."
  expect tab.texts(css(".sample h3 small")) == ["4 rows", "6 rows", "4 rows", "6 rows", "7 rows"]
  expect cells(tab, "customers", 1, ".gone") == ["101"]
  expect cells(tab, "orders", 3) == ["104", "103", "101", "104", "101", "101"]
  expect cells(tab, "orders", 1, ".gone") == ["203", "205", "206"]
  expect cells(tab, "orders_products", 1, ".gone") == ["203", "203", "205", "206"]
  expect cells(tab, "reviews", 3) == ["103", "104", "103", "null", "103", "101 → null"]
  expect tab.count(css("tr.gone")) == 8
}

test "a blocked deletion marks its blockers, and strikes nothing out" {
  tab = open_shop()
  tab.click(css("td", text: "Kettle"))
  expect verdict(tab) == "Deleting Kettle: Blocked by 2 rows. Nothing changes."
  expect cells(tab, "orders_products", 1, ".fate-block") == ["203", "205"]
  expect tab.texts(css(".reference.hit")) == ["PRO-301", "PRO-301"]
  expect tab.count(css("tr.gone")) == 0
}

test "picking a row a second time ends the preview" {
  tab = open_shop()
  pick(tab, "Bo Lindqvist")
  expect verdict(tab) == "Deleting Bo Lindqvist: No other row is touched."
  pick(tab, "Bo Lindqvist")
  expect verdict(tab) == "Pick any row to see what deleting it would do."
}

test "shuffling gives the orders other customers" {
  tab = open_shop()
  before = cells(tab, "orders", 3)
  tab.click("Shuffle rows")
  expect cells(tab, "orders", 3) != before
}

test "the SQL follows the dialect, and has the rows that are left" {
  tab = open_shop()
  tab.click("SQL")
  expect tab.has_text(css(".results"), `ALTER TABLE "orders_products"`)
  tab.click("SQLite")
  tab.click("With the rows")
  expect not tab.has_text(css(".results"), "ALTER TABLE")
  expect tab.has_text(css(".results"), "(406, 5, 101)")
  tab.click("Delete from the sample")
  expect tab.has_text(css(".results"), "(406, 5, NULL)")
}

test "of people who are linked to each other, at most one is linked to themselves" {
  set_time_limit(120s)
  tab = open_sketch(wired(["Person"], [(end(0, "1..*"), end(0, "1..*"))]))
  for _ in 0..=20 {
    (ones, others) = (cells(tab, "people_people", 1), cells(tab, "people_people", 2))
    pairs = List.filled_by(ones.size, at => (ones[at], others[at]))
    expect pairs.count(((one, other)) => one == other) <= 1
    expect Set.of(pairs).size == pairs.size
    expect cells(tab, "people", 1).all(person => ones.has(person) and others.has(person))
    tab.click("Shuffle rows")
  }
}

test "a lone box's rows can't be shuffled, but can all be deleted and restored" {
  set_time_limit(120s)
  tab = open_shop(1440, 900)
  sketch_menu(tab, "Start a blank one")
  tab.click("Add box")
  tab.type("Name", "Ship")
  expect tab.is_disabled("Shuffle rows")
  for letter in "ABCD".chars {
    expect verdict(tab) == "Pick any row to see what deleting it would do."
    pick(tab, "Ship {letter}")
    tab.click("Delete from the sample")
  }

  expect tab.is_visible("No rows are left.") and verdict(tab) == ""
  tab.click("Restore rows")
  expect cells(tab, "ships", 1) == ["101", "102", "103", "104"]
}
