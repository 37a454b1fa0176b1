import ./fixtures { dish, only, sized }

// What lunch, dinner and takeout print for that row.
fn by_edition(soup: Block, row: Size) -> List<Text> {
  Edition.all.map(edition => printed_size(soup, :row(row), edition) else "-")
}

test "a size is spelled as it was typed, without extra spaces" {
  soup = sized(["Cup", each("  12   fl\u{a0} oZ ", "\u{200b} 12 fl oZ")])
  expect printed_size(soup, :row(1), :lunch) == "12 fl oZ"
  expect printed_size(soup, :any_size, :lunch) is none
}

test "a size doesn't print where it's unticked, unless another row for it is ticked" {
  var soup = sized(["Cup", "Bowl", " cup"])
  (soup.prices[0].editions, soup.prices[2].editions) = (only([:lunch]), only([:takeout]))
  expect by_edition(soup, 0) == ["Cup", "-", "Cup"]
}

test "a size prints without a price, but not without a name" {
  soup = dish(1, "Soup", prices: [("Cup", ""), (" \u{200b}", "5"), ("Each", "5")])
  expect by_edition(soup, 0) == ["Cup", "Cup", "Cup"]
  expect by_edition(soup, 1) == ["-", "-", "-"]
  expect by_edition(soup, 2) == ["Each", "Each", "Each"]
}

test "a dish's named sizes are listed in its own order, each once" {
  soup = sized(["Mug", " ", " big  Cup", "Each", "MUG\u{200b}", "Big cup"])
  expect named_sizes(soup) == ["Mug", "big Cup", "Each"] and named_sizes(sized([""])) == []
  expect chosen_name(soup, :row(4)) == "Mug" and chosen_name(soup, :row(1)) is none
}
