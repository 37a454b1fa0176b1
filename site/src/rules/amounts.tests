import ./pasting { Pasting }

// What may be typed or pasted around a number.
table Padding     | typed: Str {
  space           | " "
  tab             | "\t"
  no_break_space  | "\u{a0}"
  narrow_space    | "\u{202f}"
  byte_order_mark | "\u{feff}"
  dollar          | "$"
  pound           | "£"
  euro            | "€"
}

fn text_of(padding: [Padding]) -> Text { padding.map(it => it.typed).join("") }

test "a sum is printed in the menu's style, whatever signs and spaces are around it" (
  cents: u32,
  before: List<Padding>,
  after: List<Padding>,
) {
  (whole, fraction) = (cents / 100, Int(cents % 100).zero_pad(2))
  typed = "{text_of(before)}{whole}{each(".", ",")}{fraction}{text_of(after)}"
  expect PriceStyle.pounds.format(typed) == "£{whole}.{fraction}" and not looks_mistyped(typed)
}

test "signs and digits that make no sum are flagged, whatever is around them" (
  before: List<Padding>,
  after: List<Padding>,
) {
  expect looks_mistyped("{text_of(before)}{each("$", ".", "4..5", "4.505")}{text_of(after)}")
  expect looks_mistyped("4{text_of(before)} 50")
}

test "a price is read as it looks" (pasting: Pasting) {
  expect PriceStyle.pounds.format(pasting.of("$ 4.5")) == "£4.50"
  expect looks_mistyped(pasting.of("4..5")) and is_blank(pasting.of(" "))
}
