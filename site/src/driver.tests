// Steps and questions that the page's tests share.
import json
import test_tabs { BrowserTab, css, open_blank_tab }
import ./rules/sketch { Sketch }

// Opens the page for the first time, so it shows the untouched shop.
pub fn open_shop(width: Int = 1500, height: Int = 900, has_touch: Bool = false) -> BrowserTab {
  tab = open_blank_tab()
  if has_touch { tab.add_touch_screen() }
  tab.resize(width, height)
  tab.visit("/")
  tab
}

pub fn open_sketch(drawn: Sketch, width: Int = 1500, height: Int = 900) -> BrowserTab {
  tab = open_shop(width, height)
  save_elsewhere(tab, json.encode(drawn), is_heard: false)
  tab.reload()
  tab
}

// These take a table's name.
pub fn box(name: Str) -> Text { css(".box[aria-label={name}]") }
pub fn in_box(name: Str, selector: Str) -> Text { css(".box[aria-label={name}] {selector}") }
pub fn handle(name: Str) -> Text { in_box(name, ".handle") }

// A sample row has one dot in its table's rows, and another in its box.
pub fn row_dot(label: Str) -> Text { css(".sample [aria-label='Try deleting {label}']") }
pub fn box_dot(label: Str) -> Text { css(".box [aria-label='Try deleting {label}']") }

// The sketch that the browser has kept, as JSON.
pub fn saved(tab: BrowserTab) -> Text? { tab.stored(:unsent, "sketch") }

// Writes over that, as another tab would. A tab that's frozen doesn't hear of it.
pub fn save_elsewhere(tab: BrowserTab, text: Str?, is_heard: Bool = true) {
  tab.store(:unsent, "sketch", text, is_heard: is_heard)
}

// Another tab renames Review to Note, and this one doesn't hear of it.
pub fn miss_a_change(tab: BrowserTab) {
  newer = saved(tab)?.replace("Review", "Note")
  save_elsewhere(tab, newer, is_heard: false)
}

// Whether nothing has been saved, and there's nothing to undo.
pub fn is_untouched(tab: BrowserTab) -> Bool { saved(tab) is none and tab.is_disabled("Undo") }

pub fn pick(tab: BrowserTab, label: Str) { tab.click(row_dot(label)) }

pub fn verdict(tab: BrowserTab) -> Text { tab.texts(css(".verdict")).join("") }

// One column of a table's sample rows, counting from 1. `rows` is a selector that narrows them.
pub fn cells(tab: BrowserTab, name: Str, column: Int, rows: Str = "") -> List<Text> {
  tab.texts(css(".sample[aria-label={name}] tr{rows} td:nth-child({column + 1})"))
}

pub fn table_names(tab: BrowserTab) -> List<Text> { tab.texts(css(".box code")) }

// A table's columns, as its box lists them.
pub fn columns(tab: BrowserTab, name: Str) -> List<Text> { tab.texts(in_box(name, "li")) }

pub fn is_in_view(tab: BrowserTab, target: Str) -> Bool {
  (it, paper) = (tab.bounding_box(target), tab.bounding_box(css(".paper")))
  paper.x <= it.x <= paper.x + paper.width - it.width
    and paper.y <= it.y <= paper.y + paper.height - it.height
}

// A box is 220 pixels wide at full size.
pub fn zoom_percent(tab: BrowserTab) -> F64 { tab.bounding_box(box("customers")).width / 2.2 }

pub fn rename(tab: BrowserTab, table_name: Str, name: Str) {
  tab.click("Edit {table_name}")
  tab.type("Name", name)
}

// Adds it to the table whose panel is open.
pub fn add_field(tab: BrowserTab, name: Str) {
  tab.click("Add field")
  tab.type(css("input:focus"), name)
}

// Names the shop's linking table, gives it two fields, and leaves its panel open.
pub fn open_order_lines() -> BrowserTab {
  tab = open_shop()
  rename(tab, "orders_products", "Order line")
  add_field(tab, "quantity")
  add_field(tab, "unit price")
  tab.click("Field 1 is required")
  tab
}

// Presses a button in a part of the open wire's panel, such as "at-start" or "rule".
pub fn choose(tab: BrowserTab, part: Str, word: Str) {
  tab.click(css(".{part} button", text: word))
}

pub fn sql_text(tab: BrowserTab) -> Text {
  tab.click("SQL")
  tab.texts(css(".results .content")).join("")
}

pub fn sketch_menu(tab: BrowserTab, item: Str) {
  tab.click("Sketch")
  tab.click(item)
}

pub fn save_as_file(tab: BrowserTab) -> Text {
  sketch_menu(tab, "Save as a file")
  tab.downloads().last()?.text() else panic("nothing was downloaded")
}

pub fn open_file(tab: BrowserTab, text: Str) {
  tab.add_file("sketch.json", "application/json", text.bytes)
  tab.type("Sketch file", "sketch.json")
}

// Saves someone's own sketch as a file, replaces it with a blank one, and opens the file.
pub fn reopen_from_file(tab: BrowserTab) {
  file = save_as_file(tab)
  sketch_menu(tab, "Start a blank one")
  tab.click("Replace it")
  open_file(tab, file)
}

pub fn hold(tab: BrowserTab, target: Str, key_name: Str, repeats: Int = 3) {
  tab.focus(target)
  tab.key_down(key_name)
  for _ in 0..repeats { tab.key_repeat(key_name) }
  tab.key_up(key_name)
}
