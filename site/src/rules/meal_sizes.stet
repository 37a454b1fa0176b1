// The size in which a set meal includes a dish.
import unicode
import ./menu { Block, ChosenSize, Edition, Price, is_blank }
import ./price_tables { heading_of }

// A size's name as it was typed, without extra spaces.
pub fn size_name(price: Price) -> Text {
  unicode.words(price.size).filter(word => not is_blank(word)).join(" ")
}

// A dish may have two rows for one size, as when it has one for lunch and another for dinner.
fn are_one_size(one: Price, other: Price) -> Bool {
  not is_blank(one.size) and not is_blank(other.size) and heading_of(one) == heading_of(other)
}

fn chosen_row(dish: Block, chosen: ChosenSize) -> Price? {
  if chosen is :row(at) { dish.prices.get(at) } else { none }
}

// The size that a set meal prints after this dish's name, if any.
pub fn printed_size(dish: Block, chosen: ChosenSize, edition: Edition) -> Text? {
  // It's the size that was chosen, and is left off only if it has no name or no tick.
  claim if chosen is :row(at)
      and dish.prices.get(at) is some(price)
      and dish.prices.any(it => it.editions.has(edition) and are_one_size(it, price)) {
    result == size_name(price)
  } else {
    result is none
  }

  price = try chosen_row(dish, chosen)
  if dish.prices.any(it => it.editions.has(edition) and are_one_size(it, price)) {
    size_name(price)
  } else {
    none
  }
}
