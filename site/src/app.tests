import test_tabs { css, open_tab }

with test_tabs

test "the shop's tables are drawn with their derived columns" {
  tab = open_tab("/")
  expect tab.texts(css(".box code"))
    == ["customers", "orders", "products", "reviews", "orders_products"]
  expect tab.texts(css(".box[aria-label=reviews] li"))
    == ["id integer", "stars integer", "author_id integer?"]
  expect tab.texts(css(".box.linking li")) == ["order_id integer", "product_sku text"]
}

test "each end of a wire has its own mark, beside its own box" {
  tab = open_tab("/")
  touched = ["customers", "orders", "products", "reviews"].map(name => {
    box = tab.bounding_box(css(".box[aria-label={name}]"))
    around = test_tabs.BoundingBox {
      x: box.x - 15.0,
      y: box.y - 15.0,
      width: box.width + 30.0,
      height: box.height + 30.0,
    }

    [".one + .required", ".one + .optional", ".many + .required", ".many + .optional"].map(
      signs => {
        tab.bounding_boxes(css(".wire .mark:has({signs})")).count(mark => mark.overlaps(around))
      }
    )
  })

  expect touched == [[1, 1, 0, 0], [0, 0, 0, 2], [0, 0, 1, 0], [0, 0, 0, 1]]
}

test "dragging the paper pans the diagram" {
  tab = open_tab("/")
  before = tab.bounding_box(css(".box.linking"))
  tab.point_at(css(".paper"), 10.0, 10.0)
  tab.pointer_down()
  tab.point_at(css(".paper"), 60.0, 10.0)
  tab.pointer_up()
  expect (tab.bounding_box(css(".box.linking")).x - before.x).round() == 50.0
}
