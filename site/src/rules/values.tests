import time

fn values_of(title: Str, name: Str, data_type: DataType, is_unique: Bool = true) -> List<Text> {
  column = Column { name, data_type, is_unique }
  List.filled_by(row_limit, number => field_value(title, column, number))
}

test "a unique field keeps its usual values, but for those that would repeat" {
  expect values_of("Order", "status", :text)[..7]
    == ["paid", "shipped", "pending", "paid 2", "shipped 2", "pending 2", "paid 3"]
  expect values_of("Customer", "name", :text)[7..9] == ["Hana Sato", "Ada Okafor 2"]
  expect values_of("Customer", "email", :text)[7..9] == ["hana@example.com", "ada2@example.com"]
  expect values_of("Review", "stars", :integer, is_unique: false)[..7]
    == ["5", "2", "4", "1", "3", "5", "2"]
  expect values_of("Review", "stars", :integer)[..7] == ["5", "2", "4", "1", "3", "6", "7"]
}

// Each is written in just one way, so two that differ as text differ to a database too.
fn suits(value: Str, data_type: DataType) -> Bool {
  match data_type {
    :text => not value.is_blank()
    :integer => value.to_int() is some(number) and number > 0 and "{number}" == value
    :decimal => value.to_float()?.to_fixed(2) == value
    :boolean => value is "true" | "false"
    :date => time.Date.parse(value) is not none
    :timestamp => time.parse("{value.replace(" ", "T")}:00Z") is not none
    :uuid => value.split('-').list().map(digits => Int(digits.size)) == [8, 4, 4, 4, 12]
      and value.bytes.all(byte => byte is '0'..='9' | 'a'..='f' | '-')
  }
}

fn expect_unique_and_suited(title: Str, name: Str) {
  for data_type in DataType.all.filter(it => it != :boolean) {
    made = values_of(title, name, data_type)
    expect Set.of(made).size == made.size and made.all(value => suits(value, data_type))
  }
}

test "a unique field's values never repeat, and suit its type" (title: Text, name: Text) {
  expect_unique_and_suited(title, names.identifier(name, "field"))
}

test "a unique field's values differ and suit its type, for each name with values of its own" {
  expect_unique_and_suited(
    each("Customer", "Product", "Order line"),
    each(
      "name",
      "status",
      "city",
      "street",
      "note",
      "color",
      "email",
      "phone",
      "stars",
      "quantity",
    ),
  )
}
