import test_tabs { css, role }
import ./driver { choose, columns, open_shop, open_sketch, table_names, verdict }
import ./rules/fixtures { buyer_and_payer }

with test_tabs

test "a wire's panel says what it means, and which columns keep it" {
  tab = open_shop()
  tab.click("Edit orders_products")
  expect tab.texts(css(".sentence"))
    == ["Each Product has any number of Orders", "Each Order has one or more Products"]
  expect tab.texts(css(".arrow"))
    == ["orders_products.order_id → orders.id", "orders_products.product_sku → products.sku"]
  expect tab.texts(css(".consequence")) == [
    "Deleting one Order takes its orders_products with it",
    "Deleting one Product is refused while it has orders_products",
  ]
  choose(tab, "toward-start", "block")
  expect verdict(tab) == "Deleting Ada Okafor: Blocked by 4 rows. Nothing changes."
  expect tab.texts(css(".tag")) == ["3 would vanish", "4 block", "1 would clear"]
  expect tab.count(css("tr.gone, .cleared")) == 0
  expect tab.count(css(".box .spared")) == 4
  tab.click("Remove wire")
  expect table_names(tab) == ["customers", "orders", "products", "reviews"]
}

test "the reference moves as the marks change, by way of one linking table" {
  tab = open_shop()
  tab.click("Edit wire Customer – Order")
  choose(tab, "at-start", "Many")
  choose(tab, "at-start", "Many")
  expect table_names(tab)[4..] == ["customers_orders", "orders_products"]
  expect columns(tab, "orders") == ["id integer", "total decimal?"]
  choose(tab, "at-finish", "One")
  tab.type(css(".at-finish input"), "Last order")
  expect table_names(tab)[4..] == ["orders_products"]
  expect columns(tab, "customers").last() == "last_order_id integer?"
  choose(tab, "at-start", "One")
  expect columns(tab, "orders").last() == "customer_id 1:1 integer"
}

test "only an optional reference can be cleared, and the preview follows the rule" {
  tab = open_shop()
  tab.click("Edit wire Customer – Order")
  expect tab.is_disabled(css(".rule button", text: "clear"))
  choose(tab, "at-start", "Optional")
  choose(tab, "rule", "clear")
  expect verdict(tab).ends_with("lose a reference.") and tab.count(css("tr.gone")) == 1
  choose(tab, "at-start", "Required")
  expect tab.texts(css(".rule [aria-pressed=true]")) == ["Block"]
  expect verdict(tab) == "Deleting Ada Okafor: Blocked by 3 rows. Nothing changes."
}

test "a mark can be changed where it's drawn" {
  tab = open_shop()
  tab.click("Each Review has at most one author")
  tab.click(role(:menuitemradio, "Each Review has exactly one author"))
  expect columns(tab, "reviews").last() == "author_id integer"
}

test "a wire's panel allows for a cascade that takes the same rows" {
  tab = open_sketch(buyer_and_payer(:cascade))
  tab.click(css(".tag", text: "block"))
  expect tab.texts(css(".consequence"))
    == ["Deleting one Customer is refused while it has orders, unless a cascade takes them"]
  choose(tab, "at-start", "Optional")
  choose(tab, "rule", "clear")
  expect tab.texts(css(".consequence"))
    == ["Deleting one Customer keeps its orders, with no payer_id, unless a cascade takes them"]
}

test "a cascade that leads elsewhere doesn't change what a wire's panel says" {
  tab = open_shop()
  tab.click("Edit wire Customer – Review")
  expect tab.texts(css(".consequence"))
    == ["Deleting one Customer keeps its reviews, with no author_id"]
}
