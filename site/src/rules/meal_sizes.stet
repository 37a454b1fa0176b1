// The size in which a set meal includes a dish.
import unicode
import ./editing { change_block }
import ./editions { editions_of, ticked_blocks }
import ./menu { Block, ChosenSize, Edition, Menu, Pick, Price, in_order, is_blank }
import ./price_tables { heading_of }

// A size's name as it was typed, without extra spaces.
pub fn size_name(price: Price) -> Text {
  unicode.words(price.size).filter(word => not is_blank(word)).join(" ")
}

// A dish may have two rows for one size, as when it has one for lunch and another for dinner.
fn are_one_size(one: Price, other: Price) -> Bool {
  not is_blank(one.size) and not is_blank(other.size) and heading_of(one) == heading_of(other)
}

fn chosen_row(dish: Block, chosen: ChosenSize) -> Price? {
  if chosen is :row(at) { dish.prices.get(at) } else { none }
}

// The size that a set meal prints after this dish's name, if any.
pub fn printed_size(dish: Block, chosen: ChosenSize, edition: Edition) -> Text? {
  // It's the size that was chosen, and is left off only if it has no name or no tick.
  claim if chosen is :row(at)
      and dish.prices.get(at) is some(price)
      and dish.prices.any(it => it.editions.has(edition) and are_one_size(it, price)) {
    result == size_name(price)
  } else {
    result is none
  }

  price = try chosen_row(dish, chosen)
  if dish.prices.any(it => it.editions.has(edition) and are_one_size(it, price)) {
    size_name(price)
  } else {
    none
  }
}

// Why a dish is listed without the size that was chosen for it.
pub type Lapse = removed | unnamed | unticked(name: Text)

pub data SizeFlag { dish: Int, lapse: Lapse, editions: List<Edition> }

// The dish and the set meal are both ticked for the edition, and the chosen size doesn't print.
spec fn goes_unsized(pick: Pick, dish: Block, meal: Block, menu: Menu, edition: Edition) -> Bool {
  pick.dish == dish.id
    and pick.size is not :any_size
    and printed_size(dish, pick.size, edition) is none
    and ticked_blocks(menu, edition).has(dish)
    and ticked_blocks(menu, edition).has(meal)
}

pub fn size_flags(meal: Block, menu: Menu) -> List<SizeFlag> {
  // A chosen size is never left off unless the owner has been told.
  claim every pick in meal.picks() {
    every dish in in_order(menu.courses) {
      every edition: Edition {
        if goes_unsized(pick, dish, meal, menu, edition) {
          result.any(flag => flag.dish == dish.id and flag.editions.has(edition))
        }
      }
    }
  }

  meal.picks().filter(pick => pick.size is not :any_size).flat_map(pick => {
    menu.blocks().filter_map(dish => size_flag(pick, dish, meal, menu))
  })
}

fn size_flag(pick: Pick, dish: Block, meal: Block, menu: Menu) -> SizeFlag? {
  // It names just the editions where that's so.
  claim every edition: Edition {
    (result is some(flag) and flag.editions.has(edition))
      == goes_unsized(pick, dish, meal, menu, edition)
  }

  claim if result is some(flag) { flag.dish == dish.id and not flag.editions.is_empty() }

  if pick.dish != dish.id or pick.size is :any_size { return none }
  editions = Edition.all.filter(edition => {
    printed_size(dish, pick.size, edition) is none
      and editions_of(dish, menu).has(edition)
      and editions_of(meal, menu).has(edition)
  })

  if editions.is_empty() { return none }
  SizeFlag { dish: dish.id, lapse: lapse_of(dish, pick.size), editions }
}

fn lapse_of(dish: Block, chosen: ChosenSize) -> Lapse {
  price = chosen_row(dish, chosen) else return :removed
  if is_blank(price.size) { :unnamed } else { :unticked(size_name(price)) }
}

// The sizes that can be chosen for a dish, in its own order and each once.
pub fn named_sizes(dish: Block) -> List<Text> {
  var names = List<Text>()
  for at, price in dish.prices {
    if dish.prices.find_where(it => are_one_size(it, price)) == at { names.push(size_name(price)) }
  }

  names
}

// Which of those was chosen. It's none if that size has lost its name or been removed.
pub fn chosen_name(dish: Block, chosen: ChosenSize) -> Text? {
  price = try chosen_row(dish, chosen)
  size_name(try dish.prices.first_where(it => are_one_size(it, price)))
}

// None chooses any size. This goes by the name, since another tab may have just moved the rows.
pub fn choose_size(edit menu: Menu, meal: Int, part: Size, dish: Int, name: Text?) {
  size = size_called(name, menu.block_or_shelved(dish) else return) else return
  change_block(edit menu, meal, it => set_size(edit it, part, dish, size))
}

fn size_called(name: Text?, dish: Block) -> ChosenSize? {
  wanted = name else return ChosenSize.any_size
  ChosenSize.row(try dish.prices.find_where(it => size_name(it) == wanted))
}

fn set_size(edit meal: Block, part: Size, dish: Int, size: ChosenSize) {
  if edit meal.kind is :set_meal(parts) and part < parts.size {
    parts[part] =
      parts[part].map(pick => if pick.dish == dish { Pick { dish, size } } else { pick })
  }
}

// Removes one row of a block's sizes. Every set meal, shelved or not, keeps the size that it chose.
pub fn remove_size(edit menu: Menu, id: Int, gone: Size) {
  dish = menu.block(id) else return
  if gone >= dish.prices.size { return }
  change_block(edit menu, id, it => _ = it.prices.remove(gone))
  change_sizes(edit menu, pick => {
    if pick.dish == id { after_removal(pick.size, dish.prices, gone) } else { pick.size }
  })
}

fn after_removal(chosen: ChosenSize, prices: [Price], gone: Size) -> ChosenSize {
  require gone < prices.size

  :row(at) = chosen else return chosen
  if at != gone {
    return :row(if at > gone { at - 1 } else { at })
  }

  left = prices[..gone] + prices[gone + 1..]
  twin = left.find_where(it => are_one_size(it, prices[gone])) else return :removed
  :row(twin)
}

// A file that was edited by hand may name a row that its dish lacks. The next size to be added
// would take that row, and be printed unasked.
pub fn settle_sizes(edit menu: Menu) {
  rows = Map.of(menu.blocks_and_shelf(), block => (block.id, block.prices.size))
  change_sizes(edit menu, pick => {
    if pick.size is :row(at) and rows.get(pick.dish) is some(count) and at >= count {
      :removed
    } else {
      pick.size
    }
  })
}

fn change_sizes(edit menu: Menu, size_for: fn(Pick) -> ChosenSize) {
  for edit course in menu.courses {
    for edit block in course.blocks { change_sizes_in(edit block, size_for) }
  }

  for edit shelved in menu.shelf { change_sizes_in(edit shelved.block, size_for) }
}

fn change_sizes_in(edit meal: Block, size_for: fn(Pick) -> ChosenSize) {
  :set_meal(parts) = meal.kind else return
  meal.kind = :set_meal(parts.map(part => part.map(pick => Pick { ..pick, size: size_for(pick) })))
}
