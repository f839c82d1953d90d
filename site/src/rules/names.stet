// Turns what people type into the names of tables and columns.
import unicode

// PostgreSQL cuts a name off at 63 bytes, and this leaves room for a number to tell two apart.
const longest_name = 56

// "Order item" and "orderItem" both become "order_item". The result is empty if the text has no
// letters or digits.
pub fn snake_case(text: Str) -> Text {
  var name = "", is_new_word = false, follows_lower = false
  for c in text.chars {
    if c == '_' or not unicode.is_word_char(c) {
      is_new_word = true
      continue
    }

    is_hump = follows_lower and c is 'A'..='Z'
    if (is_new_word or is_hump) and not name.is_empty() { name.push('_') }
    name.push_char(unicode.lower_char(c))
    is_new_word = false
    follows_lower = c is 'a'..='z'
  }

  name
}

pub fn identifier(text: Str, fallback: Str) -> Text {
  name = snake_case(text)
  if name.is_empty() { fallback } else { name.first_bytes(longest_name) }
}

// Numbers a name that's taken, as in "orders_2".
pub fn unused(wanted: Str, taken: [Text]) -> Text {
  claim not taken.has(result)

  var name: Text = wanted, number = 1
  while taken.has(name) {
    number += 1
    name = "{wanted}_{number}"
  }

  name
}

// The first ending that fits is used. Each has the number of letters to drop, and those to add.
const plural_endings: List<(Text, Int, Text)> = [
  ("person", 4, "ople"), ("child", 0, "ren"), ("staff", 0, ""), ("data", 0, ""), ("media", 0, ""),
  ("elf", 1, "ves"), ("quiz", 0, "zes"), ("sis", 2, "es"), ("ss", 0, "es"), ("us", 0, "es"),
  ("s", 0, ""), ("x", 0, "es"), ("ch", 0, "es"), ("sh", 0, "es"), ("ay", 0, "s"), ("ey", 0, "s"),
  ("oy", 0, "s"), ("uy", 0, "s"), ("y", 1, "ies"),
]

// Guesses an English plural. A word that already looks like one, or doesn't end in a letter from A
// to Z, stays as it is.
pub fn plural(noun: Str) -> Text {
  lower = noun.lower_ascii()
  for (ending, dropped, added) in plural_endings {
    if lower.ends_with(ending) { return "{noun.first_bytes(noun.size - dropped)}{added}" }
  }

  if lower.bytes.last() is some('a'..='z') { "{noun}s" } else { noun }
}
