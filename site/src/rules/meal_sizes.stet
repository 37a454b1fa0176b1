// The size in which a set meal includes a dish: what it's called, and where it's sold.
import unicode
import ./menu { Block, ChosenSize, Edition, Price, is_blank }
import ./price_tables { heading_of }

// A size's name as it was typed, without extra spaces.
pub fn size_name(price: Price) -> Text {
  unicode.words(price.size).filter(word => not is_blank(word)).join(" ")
}

// A dish may have two rows for one size, as when it has one for lunch and another for dinner.
pub fn are_one_size(one: Price, other: Price) -> Bool {
  not is_blank(one.size) and not is_blank(other.size) and heading_of(one) == heading_of(other)
}

pub fn chosen_row(dish: Block, chosen: ChosenSize) -> Price? {
  if chosen is :row(at) { dish.prices.get(at) } else { none }
}

// A size is sold wherever one of its rows is ticked, whether or not it has a price there.
pub fn is_sold(row: Price, dish: Block, edition: Edition) -> Bool {
  row.editions.has(edition)
    or dish.prices.any(it => it.editions.has(edition) and are_one_size(it, row))
}

// The chosen row is unticked for the edition, and so is every other row for that size.
pub spec fn is_unticked(dish: Block, chosen: ChosenSize, edition: Edition) -> Bool {
  :row(at) = chosen else return false
  price = dish.prices.get(at) else return false
  every row, other in dish.prices {
    if row == at or are_one_size(other, price) { not other.editions.has(edition) }
  }
}

// The size that a set meal prints after this dish's name, if any.
pub fn printed_size(dish: Block, chosen: ChosenSize, edition: Edition) -> Text? {
  // It's the size that was chosen, and is left off only if it has no name or no tick.
  claim if chosen is :row(at)
      and dish.prices.get(at) is some(price)
      and not is_blank(price.size)
      and not is_unticked(dish, chosen, edition) {
    result == size_name(price)
  } else {
    result is none
  }

  price = try chosen_row(dish, chosen)
  if is_blank(price.size) or not is_sold(price, dish, edition) { return none }
  size_name(price)
}

// The sizes that can be chosen for a dish, in its own order and each once.
pub fn named_sizes(dish: Block) -> List<Text> {
  var names = List<Text>()
  for at, price in dish.prices {
    if dish.prices.find_where(it => are_one_size(it, price)) == at { names.push(size_name(price)) }
  }

  names
}

// Which of those was chosen. It's none if that size has lost its name or been removed.
pub fn chosen_name(dish: Block, chosen: ChosenSize) -> Text? {
  price = try chosen_row(dish, chosen)
  size_name(try dish.prices.first_where(it => are_one_size(it, price)))
}
