// Prints every price in one style, however it was typed.
import unicode
import ./menu { as_seen, is_blank }

pub table PriceStyle | before: Str | point: Str | after: Str | always_has_cents: Bool {
  plain              | ""          | "."        | ""         | true
  short              | ""          | "."        | ""         | false
  dollars            | "$"         | "."        | ""         | true
  pounds             | "£"         | "."        | ""         | true
  euros              | ""          | ","        | " €"       | true
}

// Anything that isn't plainly a sum of money, such as "MP" or "+2", is printed as it was typed.
pub fn PriceStyle.format(self, typed: Str) -> Text {
  cents = read_cents(typed) else return unicode.words(typed).join(" ")
  @spell(cents)
}

// A markup can double the largest sum that's read, which an Int wouldn't hold.
pub fn PriceStyle.spell(self, cents: i128) -> Text {
  fraction = if cents % 100 != 0 or @always_has_cents {
    "{@point}{Int(cents % 100).zero_pad(2)}"
  } else {
    ""
  }

  "{@before}{cents / 100}{fraction}{@after}"
}

// Whether it has only what a sum is made of, and still can't be read as one, as with "4..50" or
// "$".
pub fn looks_mistyped(typed: Str) -> Bool {
  not is_blank(typed)
    and read_cents(typed) is none
    and unicode
      .trim_where(as_seen(typed), c => is_padding(c) or c is '0'..='9' | '.' | ',')
      .is_empty()
}

// Either a point or a comma may come before the cents. "1,200" isn't read, since it could be
// either.
pub fn read_cents(typed: Str) -> Int? {
  number = unicode.trim_where(as_seen(typed), is_padding).replace(",", ".")
  (whole, after_point) = number.cut('.')
  fraction = after_point else ""
  if fraction.size > 2 or whole.size + fraction.size == 0 { return none }
  "{whole}{fraction}{"0".repeat(2 - fraction.size)}".parse_digits(10)
}

fn is_padding(letter: Char) -> Bool { letter is '$' | '£' | '€' | ' ' }

test "sums of money are printed in the menu's style" {
  expect PriceStyle.all.map(style => style.format("8")) == ["8.00", "8", "$8.00", "£8.00", "8,00 €"]
  expect ["4.5", " $4.50", "4,5 €"].all(typed => PriceStyle.short.format(typed) == "4.50")
  expect PriceStyle.plain.format(".05") == "0.05" and PriceStyle.plain.format("4.") == "4.00"
}

test "anything else is printed as it was typed" {
  typed = each("MP", "+2", "-2", "1,200", "4..5", "12 / lb", ".", "99999999999999999999")
  expect PriceStyle.dollars.format(typed) == typed
}

test "only a number that has gone wrong looks mistyped" {
  expect looks_mistyped(each("4..5", "4.505", "$4 50"))
  expect not looks_mistyped(each("", "4.5", "MP", "+2", "8-12"))
}
