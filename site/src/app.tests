import test_tabs { css }
import ./driver {
  box, box_dot, choose, columns, handle, in_box, open_shop, pick, sketch_menu, table_names, verdict,
}
import ./pointer { drag, on_paper }

with test_tabs

test "the shop's tables are drawn with their derived columns" {
  tab = open_shop()
  expect table_names(tab) == ["customers", "orders", "products", "reviews", "orders_products"]
  expect columns(tab, "reviews") == ["id integer", "stars integer?", "author_id integer?"]
  expect tab.attribute(in_box("reviews", "li.tinted"), "data-tip") == "Points at customers.id"
  expect tab.texts(css(".box.linking li")) == ["order_id integer", "product_sku text"]
}

test "each end of a wire has its own mark, beside its own box" {
  tab = open_shop()
  touched = ["customers", "orders", "products", "reviews"].map(name => {
    frame = tab.bounding_box(box(name))
    around = test_tabs.BoundingBox {
      x: frame.x - 15.0,
      y: frame.y - 15.0,
      width: frame.width + 30.0,
      height: frame.height + 30.0,
    }

    [".one + .required", ".one + .optional", ".many + .required", ".many + .optional"].map(
      signs => {
        tab.bounding_boxes(css(".wire .mark:has({signs})")).count(mark => mark.overlaps(around))
      }
    )
  })

  expect touched == [[1, 1, 0, 0], [0, 0, 0, 2], [0, 0, 1, 0], [0, 0, 0, 1]]
}

test "a linking table hangs from the middle of its wire" {
  tab = open_shop()

  // The wire runs from 640 to 840, halfway down two boxes that are 150 high.
  ends = ["x1", "y1", "x2"].map(name => tab.attribute(css(".tether"), name)?.to_float())
  expect ends == [some(740.0), some(75.0), some(740.0)]
}

test "dragging the paper pans the diagram" {
  tab = open_shop()
  before = tab.bounding_box(css(".box.linking"))
  drag(tab, on_paper(10.0, 10.0), on_paper(60.0, 10.0))
  expect (tab.bounding_box(css(".box.linking")).x - before.x).round() == 50.0
}

test "the dots and the wires show how a deletion spreads" {
  tab = open_shop()
  expect tab.texts(css(".tag")) == ["3 vanish", "4 vanish", "1 cleared"]
  expect tab.count(in_box("orders", ".fate-cascade")) == 3
  expect tab.attribute(css(".box .dot:has(.fate-clear)"), "data-tip") == "Review 406: cleared"

  tab.click(box_dot("Wool rug"))
  expect tab.texts(css(".tag")) == ["cascade", "3 block", "clear"]
  expect tab.count(css(".wire.fate-block")) == 1 and tab.count(css(".box .fate-block")) == 3

  pick(tab, "Desk lamp")
  expect tab.texts(css(".tag")) == ["cascade", "cascade · block", "clear"]
}

test "the README's example runs as shown" {
  set_time_limit(120s)
  tab = open_shop(1440, 900)
  sketch_menu(tab, "Start a blank one")
  for name in ["Author", "Book"] {
    tab.click("Add box")
    tab.type(css("input:focus"), name)
  }

  tab.drag(handle("authors"), box("books"))
  expect tab.texts(css(".sentence"))
    == ["Each Book has exactly one Author", "Each Author has any number of Books"]
  expect tab.texts(css(".sample tr")) == [
    "Try deleting id name",
    "101 Ines Vidal",
    "102 Jon Mbeki",
    "103 Kit Novak",
    "104 Lena Roth",
    "Try deleting id name author_id",
    "201 First frost 104",
    "202 On bread 103",
    "203 Slow trains 101",
    "204 Small boats 104",
    "205 Night shift 101",
    "206 Odd maps 101",
  ]

  tab.click(css("td", text: "Ines Vidal"))
  expect verdict(tab) == "Deleting Ines Vidal: Blocked by 3 rows. Nothing changes."
  tab.click("Edit wire Author – Book")
  choose(tab, "rule", "cascade")
  expect verdict(tab) == "Deleting Ines Vidal: Takes 3 other rows with it."
  expect tab.texts(css("tr.gone td:nth-child(3)"))
    == ["Ines Vidal", "Slow trains", "Night shift", "Odd maps"]
}

test "random use never breaks the page" {
  set_time_limit(120s)
  open_shop().run_random_steps(80)
}
