// A linking table's name and fields.
import test_tabs { BrowserTab, css }
import ./driver {
  add_field, cells, choose, columns, open_order_lines, reopen_from_file, sql_text, table_names,
  verdict,
}

with test_tabs

fn pairs(tab: BrowserTab, name: Str) -> List<List<Text>> {
  [cells(tab, name, 1), cells(tab, name, 2)]
}

fn expect_order_lines(tab: BrowserTab) {
  expect columns(tab, "order_lines")
    == ["order_id integer", "product_sku text", "quantity integer", "unit_price decimal?"]
  tab.click("Sample rows")
  expect pairs(tab, "order_lines") == [
    ["201", "202", "203", "203", "204", "205", "206"],
    ["PRO-304", "PRO-304", "PRO-301", "PRO-304", "PRO-303", "PRO-301", "PRO-303"],
  ]
  expect cells(tab, "order_lines", 3) == ["1", "3", "5", "2", "4", "1", "3"]
  sql = sql_text(tab)
  expect sql.contains(`"quantity" integer NOT NULL,`) and sql.contains(`"unit_price" numeric,`)
  expect sql.contains(`PRIMARY KEY ("order_id", "product_sku")`)
}

test "a linking table gets a name and fields, which outlast a reload and go in a file" {
  set_time_limit(120s)
  tab = open_order_lines()
  expect_order_lines(tab)
  expect verdict(tab)
    == "Deleting Ada Okafor: Takes 7 other rows with it, and 1 row loses a reference."
  tab.reload()
  expect_order_lines(tab)
  reopen_from_file(tab)
  expect_order_lines(tab)
}

test "a linking table's name gives way to a box's, and its references' names to its fields'" {
  tab = open_order_lines()
  tab.type("Name", "Order")
  expect table_names(tab) == ["customers", "orders", "products", "reviews", "orders_2"]
  tab.type("Name", "")
  add_field(tab, "order_id")
  expect columns(tab, "orders_products") == [
    "order_id_2 integer",
    "product_sku text",
    "quantity integer",
    "unit_price decimal?",
    "order_id text?",
  ]
  expect sql_text(tab).contains(`PRIMARY KEY ("order_id_2", "product_sku")`)
  expect tab.texts(css(".clash"))
    == ["A wire already makes this column, now called order_id_2. You can remove this field."]
  expect tab.attribute("Name of field 3", "aria-describedby") == "clash-3"
}

test "a linking table's name and fields are kept while its wire isn't many-to-many" {
  tab = open_order_lines()
  choose(tab, "at-finish", "One")
  expect table_names(tab) == ["customers", "orders", "products", "reviews"]
  expect not sql_text(tab).contains("quantity") and tab.count("Add field") == 0
  expect tab.texts(css(".kept"))
    == ["The linking table’s name and fields are kept. They return when both ends are Many again."]
  tab.reload()
  tab.click("Edit wire Customer – Order")
  expect tab.count(css(".kept")) == 0
  tab.click("Edit wire Order – Product")
  choose(tab, "at-finish", "Many")
  expect_order_lines(tab)
  expect tab.count(css(".kept")) == 0
}

// Whether it's all in the window, and in the part of the panel that's scrolled to.
fn shows(tab: BrowserTab, target: Str, window_height: Int) -> Bool {
  (it, panel) = (tab.bounding_box(target), tab.bounding_box(css("aside")))
  max(panel.y, 0.0) <= it.y and it.y + it.height <= min(panel.y + panel.height, F64(window_height))
}

test "a click on a linking table brings its name and fields into view" {
  set_time_limit(120s)
  tab = open_order_lines()
  (width, height) = each((1440, 900), (390, 800))
  tab.resize(width, height)
  tab.click("Close")
  tab.click("Edit order_lines")
  for target in ["Name", "Name of field 2", "Add field"] { expect shows(tab, target, height) }
  expect tab.is_focused("Edit order_lines")
  add_field(tab, "note")
  expect shows(tab, "Field 3 is unique", height)
  tab.click("Edit wire Order – Product")
  expect shows(tab, css("aside h2"), height)
}
