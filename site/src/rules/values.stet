// Invents a believable value for a cell, from its column's name and its table's `title`. That's
// what one row is called, such as "Customer", or "Order line" in a linking table.
import random
import ./names
import ./samples { row_limit }
import ./schema { Column }
import ./sketch { DataType }

const people =
  "Ada Okafor|Bo Lindqvist|Cleo Marsh|Dev Patel|Elif Kaya|Finn Walsh|Gia Romano|Hana Sato"

const mail_domain = "@example.com"

// What a column called "name" or "title" holds, by the last word of its table's title.
table names_for(title_word: Str) -> Text? {
  "customer" or "user" or "person" or "employee" or "member" or "student" or "patient" => people
  "author" or "teacher" or "doctor"      => "Ines Vidal|Jon Mbeki|Kit Novak|Lena Roth|Mo Haddad|Nia Cole|Oto Berg|Pia Lund"
  "product" or "item"                    => "Kettle|Desk lamp|Notebook|Wool rug|Teapot|Backpack|Wall clock|Planter"
  "category" or "tag"                    => "Kitchen|Garden|Travel|Music|Repairs|Books|Games|Crafts"
  "team" or "department"                 => "Design|Sales|Support|Research|Finance|Legal|Facilities|Press"
  "project"                              => "Apollo|Beacon|Cedar|Delta|Ember|Fjord|Garnet|Harbor"
  "supplier" or "company" or "publisher" => "Alder & Co|Birchwood|Corvid|Dunmore|Eastgate|Foxglove|Greylock|Halcyon"
  "post" or "book" or "article"          => "First frost|On bread|Slow trains|Small boats|Night shift|Odd maps|Tin roofs|Low tide"
  else                                   => none
}

// What any other text column holds, by the last word of its own name.
table texts_for(column_word: Str) -> Str? {
  "status"                                => "paid|shipped|pending"
  "city"                                  => "Lisbon|Osaka|Leeds|Nairobi|Quito|Tartu|Perth|Pune"
  "country"                               => "Portugal|Japan|UK|Kenya|Ecuador|Estonia|Australia|India"
  "street" or "address"                   => "4 Mill Lane|18 Quay St|7 Elm Row|52 High St|9 Kiln Rd|31 Park Ave"
  "body" or "text" or "comment" or "note" => "Love it|Not for me|Why, though?|Well put|Agreed|Try again|Thanks!|Same here"
  "color"                                 => "red|teal|ochre|slate"
  else                                    => none
}

fn last_word(name: Str) -> Text {
  snake = names.snake_case(name)
  (whole, last) = snake.cut_last('_')
  last else whole
}

fn nth(choices: Str, number: Int) -> Text {
  all = choices.split('|').list()
  all[number % all.size]
}

pub fn is_name(column: Column) -> Bool {
  column.data_type == :text and not column.is_key and column.name is "name" | "title" | "full_name"
}

// Each table counts from its own hundred, so that a reference can be traced by eye.
pub fn key_value(data_type: DataType, table_name: Str, table_number: Int, number: Int) -> Text {
  serial = (table_number + 1) * 100 + number + 1
  match data_type {
    :uuid => uuid_for(serial)
    :text => "{table_name.first_bytes(3).upper_ascii()}-{serial}"
    else => "{serial}"
  }
}

fn uuid_for(serial: Int) -> Text {
  var rng = random.new(serial)
  [a, b, c, d] = [8, 4, 3, 3].map(digits => rng.below(16.pow(digits)).hex(digits)) else never
  "{a}-{b}-4{c}-a{d}-{serial.zero_pad(12)}"
}

pub fn field_value(title: Str, column: Column, number: Int) -> Text {
  if column.is_unique { return unique_values(title, column)[number] }
  usual_value(title, column, number)
}

// Each row keeps its usual value, unless an earlier row has that.
fn unique_values(title: Str, column: Column) -> List<Text> {
  claim every later, value in result {
    every earlier in 0..later { result[earlier] != value }
  }

  var found = List<Text>()
  for number in 0..row_limit {
    usual = usual_value(title, column, number)
    var value = copy usual, turn = 1
    while found.has(value) {
      turn += 1
      value = match column.data_type {
        :text => numbered(usual, turn)
        :integer => "{(usual.to_int() else panic("an integer's value is digits")) + turn - 1}"
        else => usual_value(title, column, number + turn)
      }
    }

    found.push(value)
  }

  found
}

// "paid 2", or "ada2@example.com".
fn numbered(text: Str, number: Int) -> Text {
  match text.strip_suffix(mail_domain) {
    some(user) => "{user}{number}{mail_domain}"
    none => "{text} {number}"
  }
}

fn usual_value(title: Str, column: Column, number: Int) -> Text {
  // This varies along both the row and the column.
  spread = (number + 1) * 37 + column.name.size * 11 + title.size % 5 * 7
  date = "2026-{(1 + number % 12).zero_pad(2)}-{(1 + spread % 28).zero_pad(2)}"
  match column.data_type {
    :text => text_value(title, column, number)
    :integer if column.name is "stars" | "rating" | "quantity" => "{1 + spread % 5}"
    :integer => "{5 + spread % 8 * 5}"
    :decimal => "{8 + spread % 90}.{["00", "50", "95"][number % 3]}"
    :boolean => "{spread % 3 != 0}"
    :date => date
    :timestamp => "{date} {(8 + spread % 12).zero_pad(2)}:{(spread % 60).zero_pad(2)}"
    :uuid => uuid_for(10_000 + spread)
  }
}

fn text_value(title: Str, column: Column, number: Int) -> Text {
  letter = nth("A|B|C|D|E|F|G|H", number)
  known_names = names_for(last_word(title))
  if is_name(column) {
    return nth(known_names else return "{title} {letter}", number)
  }

  match last_word(column.name) {
    "email" => "{nth(known_names else people, number).cut(' ').0.lower_ascii()}{mail_domain}"
    "phone" => "555-01{(10 + number * 7).zero_pad(2)}"
    word => nth(texts_for(word) else return "{word} {letter}", number)
  }
}
