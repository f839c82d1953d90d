expect snake_case("  Order item! ") == "order_item"
expect snake_case("orderItem") == "order_item"
expect snake_case("VAT__rate") == "vat_rate"
expect snake_case("Élève") == "élève"
expect snake_case(`x"; DROP TABLE y`) == "x_drop_table_y"

expect identifier("?!", "untitled") == "untitled"
expect identifier("é".repeat(40), "untitled") == "é".repeat(28)

expect unused("id", ["name"]) == "id"
expect unused("id", ["id", "id_2"]) == "id_3"

test "plurals" {
  nouns = ["Order", "Orders", "Category", "Day", "Address", "Status", "Box", "Person", "顧客", ""]
  plurals = nouns.map(noun => plural(noun)).join(",")
  expect plurals == "Orders,Orders,Categories,Days,Addresses,Statuses,Boxes,People,顧客,"
}
