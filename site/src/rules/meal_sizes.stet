// The size in which a set meal includes a dish.
import unicode
import ./editing { change_block }
import ./editions { editions_of, ticked_blocks }
import ./menu { Block, ChosenSize, Course, Edition, Menu, Pick, Price, in_order, is_blank }
import ./price_tables { heading_of }

// A size's name as it was typed, without extra spaces.
pub fn size_name(price: Price) -> Text {
  unicode.words(price.size).filter(word => not is_blank(word)).join(" ")
}

// A dish may have two rows for one size, as when it has one for lunch and another for dinner.
fn are_one_size(one: Price, other: Price) -> Bool {
  not is_blank(one.size) and not is_blank(other.size) and heading_of(one) == heading_of(other)
}

pub fn chosen_row(dish: Block, chosen: ChosenSize) -> Price? {
  if chosen is :row(at) { dish.prices.get(at) } else { none }
}

// A size is sold wherever one of its rows is ticked, whether or not it has a price there.
pub fn is_sold(row: Price, dish: Block, edition: Edition) -> Bool {
  row.editions.has(edition)
    or dish.prices.any(it => it.editions.has(edition) and are_one_size(it, row))
}

// The chosen row is unticked for the edition, and so is every other row for that size.
pub spec fn is_unticked(dish: Block, chosen: ChosenSize, edition: Edition) -> Bool {
  :row(at) = chosen else return false
  price = dish.prices.get(at) else return false
  every row, other in dish.prices {
    if row == at or are_one_size(other, price) { not other.editions.has(edition) }
  }
}

// The size that a set meal prints after this dish's name, if any.
pub fn printed_size(dish: Block, chosen: ChosenSize, edition: Edition) -> Text? {
  // It's the size that was chosen, and is left off only if it has no name or no tick.
  claim if chosen is :row(at)
      and dish.prices.get(at) is some(price)
      and dish.prices.any(it => it.editions.has(edition) and are_one_size(it, price)) {
    result == size_name(price)
  } else {
    result is none
  }

  price = try chosen_row(dish, chosen)
  if is_blank(price.size) or not is_sold(price, dish, edition) { return none }
  size_name(price)
}

// Why a chosen size doesn't print.
pub type Lapse = removed | unnamed | unticked(name: Text)

pub data SizeFlag { dish: Int, lapse: Lapse, editions: List<Edition> }

// The dish and the set meal are both ticked for the edition, and the chosen size doesn't print.
spec fn goes_unsized(pick: Pick, dish: Block, meal: Block, menu: Menu, edition: Edition) -> Bool {
  pick.dish == dish.id
    and pick.size is not :any_size
    and printed_size(dish, pick.size, edition) is none
    and ticked_blocks(menu, edition).has(dish)
    and ticked_blocks(menu, edition).has(meal)
}

pub fn size_flags(meal: Block, menu: Menu) -> List<SizeFlag> {
  // A chosen size is never left off unless the owner has been told.
  claim every pick in meal.picks() {
    every dish in in_order(menu.courses) {
      every edition: Edition {
        if goes_unsized(pick, dish, meal, menu, edition) {
          result.any(flag => flag.dish == dish.id and flag.editions.has(edition))
        }
      }
    }
  }

  meal.picks().flat_map(pick => flags_for(pick, meal, menu))
}

fn flags_for(pick: Pick, meal: Block, menu: Menu) -> List<SizeFlag> {
  claim every dish in in_order(menu.courses) {
    every edition: Edition {
      if goes_unsized(pick, dish, meal, menu, edition) {
        result.any(flag => flag.dish == dish.id and flag.editions.has(edition))
      }
    }
  }

  if pick.size is :any_size { return [] }
  menu.blocks().filter_map(dish => size_flag(pick, dish, meal, menu))
}

fn size_flag(pick: Pick, dish: Block, meal: Block, menu: Menu) -> SizeFlag? {
  // It names just the editions where that's so.
  claim every edition: Edition {
    (result is some(flag) and flag.editions.has(edition))
      == goes_unsized(pick, dish, meal, menu, edition)
  }

  claim if result is some(flag) { flag.dish == dish.id and not flag.editions.is_empty() }

  if pick.dish != dish.id or pick.size is :any_size { return none }
  unsized = Edition.all.filter(edition => printed_size(dish, pick.size, edition) is none)
  if unsized.is_empty() { return none }
  (with_dish, with_meal) = (editions_of(dish, menu), editions_of(meal, menu))
  editions = unsized.filter(edition => with_dish.has(edition) and with_meal.has(edition))
  if editions.is_empty() { return none }
  SizeFlag { dish: dish.id, lapse: lapse_of(dish, pick.size), editions }
}

fn lapse_of(dish: Block, chosen: ChosenSize) -> Lapse {
  price = chosen_row(dish, chosen) else return :removed
  if is_blank(price.size) { :unnamed } else { :unticked(size_name(price)) }
}

// The sizes that can be chosen for a dish, in its own order and each once.
pub fn named_sizes(dish: Block) -> List<Text> {
  var names = List<Text>()
  for at, price in dish.prices {
    if dish.prices.find_where(it => are_one_size(it, price)) == at { names.push(size_name(price)) }
  }

  names
}

// Which of those was chosen. It's none if that size has lost its name or been removed.
pub fn chosen_name(dish: Block, chosen: ChosenSize) -> Text? {
  price = try chosen_row(dish, chosen)
  size_name(try dish.prices.first_where(it => are_one_size(it, price)))
}

// All is as it was, in the same order, but perhaps for the sizes in a set meal.
spec fn differs_only_in_sizes(now: Block, before: Block) -> Bool {
  :set_meal(old_parts) = before.kind else return identical(now, before)
  :set_meal(parts) = now.kind else return false
  identical(now, Block { ..before, kind: now.kind })
    and parts.size == old_parts.size
    and every at, part in parts {
      part.size == old_parts[at].size
        and every index, pick in part { pick.dish == old_parts[at][index].dish }
    }
}

// That dish has that size in that part, and nothing else has changed.
spec fn has_chosen(now: Block, before: Block, part: Int, dish: Int, size: ChosenSize) -> Bool {
  differs_only_in_sizes(now, before) and every at, picks in before.parts_in_form() {
    every index, pick in picks {
      now.parts_in_form()[at][index].size
        == if at == part and pick.dish == dish { size } else { pick.size }
    }
  }
}

// None chooses any size. This goes by the name, since another tab may have just moved the rows.
pub fn choose_size(edit menu: Menu, meal: Int, part: Size, dish: Int, name: Text?) {
  spec size = if (old menu).block_or_shelved(dish) is some(it) {
    size_called(name, it)
  } else {
    none
  }

  // No price, dish or other set meal changes, nor any other size in this one.
  claim identical(menu, Menu { ..old menu, courses: menu.courses })
  claim menu.courses.size == (old menu.courses).size and every at, course in old menu.courses {
    identical(menu.courses[at], Course { ..course, blocks: menu.courses[at].blocks })
      and menu.courses[at].blocks.size == course.blocks.size
      and every index, block in course.blocks {
        identical(menu.courses[at].blocks[index], block)
          or (block.id == meal
            and size is some(wanted)
            and has_chosen(menu.courses[at].blocks[index], block, part, dish, wanted))
      }
  }

  chosen = size_called(name, menu.block_or_shelved(dish) else return) else return
  change_block(edit menu, meal, it => set_size(edit it, part, dish, chosen))
}

fn size_called(name: Text?, dish: Block) -> ChosenSize? {
  claim if name is none {
    result == ChosenSize.any_size
  } else if dish.prices.any(it => size_name(it) == name) {
    result is some(:row(at)) and dish.prices.get(at) is some(price) and size_name(price) == name
  } else {
    result is none
  }

  wanted = name else return ChosenSize.any_size
  ChosenSize.row(try dish.prices.find_where(it => size_name(it) == wanted))
}

fn set_size(edit meal: Block, part: Size, dish: Int, size: ChosenSize) {
  claim has_chosen(meal, old meal, part, dish, size)

  if edit meal.kind is :set_meal(parts) and part < parts.size {
    parts[part] =
      parts[part].map(pick => if pick.dish == dish { Pick { dish, size } } else { pick })
  }
}

// It's the row that it was, or another for the same size, and is removed only if there's neither.
spec fn outlasts(now: ChosenSize, before: ChosenSize, prices: [Price], gone: Int) -> Bool {
  :row(was) = before else return now == before
  left = prices[..gone] + prices[gone + 1..]
  match now {
    :any_size => false
    :row(at) if was == gone => left.get(at) is some(twin) and are_one_size(twin, prices[gone])
    :row(at) => identical(left.get(at), prices.get(was))
    :removed => was == gone and not left.any(it => are_one_size(it, prices[gone]))
  }
}

// The dish has lost just that row, and a set meal has the sizes that it had.
spec fn follows_removal(now: Block, before: Block, dish: Block, gone: Int) -> Bool {
  opaque

  prices = if before.id == dish.id { dish.prices.without(gone) } else { before.prices }
  identical(now.prices, prices)
    and differs_only_in_sizes(Block { ..now, prices: before.prices }, before)
    and every at, picks in before.parts_in_form() {
      every index, pick in picks {
        size = now.parts_in_form()[at][index].size
        if pick.dish == dish.id {
          outlasts(size, pick.size, dish.prices, gone)
        } else {
          size == pick.size
        }
      }
    }
}

// Removes one row of a block's sizes. Every set meal, shelved or not, keeps the size that it chose.
pub fn remove_size(edit menu: Menu, id: Int, gone: Size) {
  claim if (old menu).block(id) is some(dish) and gone < dish.prices.size {
    every at, course in old menu.courses {
      every index, block in course.blocks {
        follows_removal(menu.courses[at].blocks[index], block, dish, gone)
      }
    }
  }

  claim if (old menu).block(id) is some(dish) and gone < dish.prices.size {
    every at, shelved in old menu.shelf {
      follows_removal(menu.shelf[at].block, shelved.block, dish, gone)
    }
  }

  dish = menu.block(id) else return
  if gone >= dish.prices.size { return }
  change_every_block(edit menu, block => follow_removal(edit block, dish, gone))
}

fn follow_removal(edit block: Block, dish: Block, gone: Size) {
  require gone < dish.prices.size
  claim follows_removal(block, old block, dish, gone)

  if block.id == dish.id { block.prices = dish.prices[..gone] + dish.prices[gone + 1..] }
  change_sizes(edit block, pick => {
    if pick.dish == dish.id { after_removal(pick.size, dish.prices, gone) } else { pick.size }
  })
}

fn after_removal(chosen: ChosenSize, prices: [Price], gone: Size) -> ChosenSize {
  require gone < prices.size
  claim outlasts(result, chosen, prices, gone)

  :row(at) = chosen else return chosen
  if at != gone {
    return :row(if at > gone { at - 1 } else { at })
  }

  left = prices[..gone] + prices[gone + 1..]
  twin = left.find_where(it => are_one_size(it, prices[gone])) else return :removed
  :row(twin)
}

// A file that was edited by hand may name a row that its dish lacks. The next size to be added
// would take that row, and be printed unasked.
pub fn settle_sizes(edit menu: Menu) {
  rows = Map.of(menu.blocks_and_shelf(), block => (block.id, block.prices.size))
  change_every_block(edit menu, block => {
    change_sizes(edit block, pick => {
      if pick.size is :row(at) and rows.get(pick.dish) is some(count) and at >= count {
        :removed
      } else {
        pick.size
      }
    })
  })
}

fn change_every_block(edit menu: Menu, change: fn(edit Block)) {
  for edit course in menu.courses {
    for edit block in course.blocks { change(edit block) }
  }

  for edit shelved in menu.shelf { change(edit shelved.block) }
}

fn change_sizes(edit meal: Block, size_for: fn(Pick) -> ChosenSize) {
  :set_meal(parts) = meal.kind else return
  meal.kind = :set_meal(parts.map(part => part.map(pick => Pick { ..pick, size: size_for(pick) })))
}
