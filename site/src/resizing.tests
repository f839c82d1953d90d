import test_tabs { css }
import ./driver { open_page }

with test_tabs

test "narrowing and widening the window keep the SQL tab and the focus" {
  tab = open_page()
  tab.resize(1440, 900)
  tab.click("SQL")
  tab.click("Edit customers")
  tab.click("Name")
  for width in [600, 1440] {
    tab.resize(width, 900)
    expect tab.is_visible("schema.sql") and tab.is_focused("Name")
  }
}

test "wherever the focus is, the page shows the same after each change of layout" {
  set_time_limit(120s)
  tab = open_page()
  tab.click("SQL")
  tab.press_in(css("[role=tree]"), "left")
  shown = tab.texts(css(".box, aside, .results"))
  for target in [
    "Edit orders",
    "Edit wire Order – Product",
    css("[role=tree]"),
    "SQL",
    "Copy code",
  ] {
    tab.focus(target)
    for (width, height) in [(600, 900), (1500, 900), (1500, 450), (1500, 900)] {
      tab.resize(width, height)
      expect tab.is_focused(target) and tab.texts(css(".box, aside, .results")) == shown
    }
  }
}

test "the caret stays where it was in a name" {
  tab = open_page()
  tab.click("Edit orders")
  tab.press_in("Name", "end")
  for width in [600, 1500] {
    tab.press("left")
    tab.resize(width, 900)
    tab.press("backspace")
  }

  expect tab.value("Name") == "Odr"
}
