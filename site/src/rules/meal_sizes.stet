// The size in which a set meal includes a dish.
import unicode
import ./editions { editions_of, ticked_blocks }
import ./menu { Block, ChosenSize, Edition, Menu, Pick, Price, in_order, is_blank }
import ./price_tables { heading_of }

// A size's name as it was typed, without extra spaces.
pub fn size_name(price: Price) -> Text {
  unicode.words(price.size).filter(word => not is_blank(word)).join(" ")
}

// A dish may have two rows for one size, as when it has one for lunch and another for dinner.
pub fn are_one_size(one: Price, other: Price) -> Bool {
  not is_blank(one.size) and not is_blank(other.size) and heading_of(one) == heading_of(other)
}

pub fn chosen_row(dish: Block, chosen: ChosenSize) -> Price? {
  if chosen is :row(at) { dish.prices.get(at) } else { none }
}

// A size is sold wherever one of its rows is ticked, whether or not it has a price there.
pub fn is_sold(row: Price, dish: Block, edition: Edition) -> Bool {
  row.editions.has(edition)
    or dish.prices.any(it => it.editions.has(edition) and are_one_size(it, row))
}

// The chosen row is unticked for the edition, and so is every other row for that size.
pub spec fn is_unticked(dish: Block, chosen: ChosenSize, edition: Edition) -> Bool {
  :row(at) = chosen else return false
  price = dish.prices.get(at) else return false
  every row, other in dish.prices {
    if row == at or are_one_size(other, price) { not other.editions.has(edition) }
  }
}

// The size that a set meal prints after this dish's name, if any.
pub fn printed_size(dish: Block, chosen: ChosenSize, edition: Edition) -> Text? {
  // It's the size that was chosen, and is left off only if it has no name or no tick.
  claim if chosen is :row(at)
      and dish.prices.get(at) is some(price)
      and dish.prices.any(it => it.editions.has(edition) and are_one_size(it, price)) {
    result == size_name(price)
  } else {
    result is none
  }

  price = try chosen_row(dish, chosen)
  if is_blank(price.size) or not is_sold(price, dish, edition) { return none }
  size_name(price)
}

// Why a chosen size doesn't print.
pub type Lapse = removed | unnamed | unticked(name: Text)

pub data SizeFlag { dish: Int, lapse: Lapse, editions: List<Edition> }

// The dish and the set meal are both ticked for the edition, and the chosen size doesn't print.
spec fn goes_unsized(pick: Pick, dish: Block, meal: Block, menu: Menu, edition: Edition) -> Bool {
  pick.dish == dish.id
    and pick.size is not :any_size
    and printed_size(dish, pick.size, edition) is none
    and ticked_blocks(menu, edition).has(dish)
    and ticked_blocks(menu, edition).has(meal)
}

pub fn size_flags(meal: Block, menu: Menu) -> List<SizeFlag> {
  // A chosen size is never left off unless the owner has been told.
  claim every pick in meal.picks() {
    every dish in in_order(menu.courses) {
      every edition: Edition {
        if goes_unsized(pick, dish, meal, menu, edition) {
          result.any(flag => flag.dish == dish.id and flag.editions.has(edition))
        }
      }
    }
  }

  meal.picks().flat_map(pick => flags_for(pick, meal, menu))
}

fn flags_for(pick: Pick, meal: Block, menu: Menu) -> List<SizeFlag> {
  claim every dish in in_order(menu.courses) {
    every edition: Edition {
      if goes_unsized(pick, dish, meal, menu, edition) {
        result.any(flag => flag.dish == dish.id and flag.editions.has(edition))
      }
    }
  }

  if pick.size is :any_size { return [] }
  menu.blocks().filter_map(dish => size_flag(pick, dish, meal, menu))
}

fn size_flag(pick: Pick, dish: Block, meal: Block, menu: Menu) -> SizeFlag? {
  // It names just the editions where that's so.
  claim every edition: Edition {
    (result is some(flag) and flag.editions.has(edition))
      == goes_unsized(pick, dish, meal, menu, edition)
  }

  claim if result is some(flag) { flag.dish == dish.id and not flag.editions.is_empty() }

  if pick.dish != dish.id or pick.size is :any_size { return none }
  unsized = Edition.all.filter(edition => printed_size(dish, pick.size, edition) is none)
  if unsized.is_empty() { return none }
  (with_dish, with_meal) = (editions_of(dish, menu), editions_of(meal, menu))
  editions = unsized.filter(edition => with_dish.has(edition) and with_meal.has(edition))
  if editions.is_empty() { return none }
  SizeFlag { dish: dish.id, lapse: lapse_of(dish, pick.size), editions }
}

fn lapse_of(dish: Block, chosen: ChosenSize) -> Lapse {
  price = chosen_row(dish, chosen) else return :removed
  if is_blank(price.size) { :unnamed } else { :unticked(size_name(price)) }
}

// The sizes that can be chosen for a dish, in its own order and each once.
pub fn named_sizes(dish: Block) -> List<Text> {
  var names = List<Text>()
  for at, price in dish.prices {
    if dish.prices.find_where(it => are_one_size(it, price)) == at { names.push(size_name(price)) }
  }

  names
}

// Which of those was chosen. It's none if that size has lost its name or been removed.
pub fn chosen_name(dish: Block, chosen: ChosenSize) -> Text? {
  price = try chosen_row(dish, chosen)
  size_name(try dish.prices.first_where(it => are_one_size(it, price)))
}
