import test_tabs { css }
import ./driver { open_page }

with test_tabs

test "narrowing and widening the window keep the SQL tab and the focus" {
  tab = open_page()
  tab.resize(1440, 900)
  tab.click("SQL")
  tab.click("Edit customers")
  tab.click("Name")
  for width in [600, 1440] {
    tab.resize(width, 900)
    expect tab.is_visible("schema.sql") and tab.is_focused("Name")
  }
}
