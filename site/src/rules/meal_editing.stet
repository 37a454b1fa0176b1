// Changes a set meal's parts and the sizes chosen in them, and keeps those as a dish loses a size.
import ./editing { change_block, change_every_block }
import ./meal_sizes { are_one_size, size_name }
import ./menu { Block, ChosenSize, Course, Menu, Pick, Price, has_dish }

// Replaces one part of a set meal, or adds one if `at` is past the last. A dish that stays in the
// part keeps its size.
pub fn set_part(edit meal: Block, at: Int, dishes: [Int]) {
  // The dishes go where they were put, and no other part moves or changes.
  claim if (old meal).kind is :set_meal(before) and meal.kind is :set_meal(after) {
    (at >= before.size or (after.get(at) is some(put) and put.map(it => it.dish) == dishes))
      and every other, part in before { other == at or after.get(other) == part }
  }

  // A dish that was in that part keeps its size, and any other starts in any size.
  spec had = (old meal).parts_in_form().get(at) else []
  claim every pick in meal.parts_in_form().get(min(at, meal.parts_in_form().size - 1)) else [] {
    if has_dish(had, pick.dish) { had.has(pick) } else { pick.size is :any_size }
  }

  var parts = meal.parts_in_form()
  current = parts.get(at) else []
  picks = dishes.map(dish => current.first_where(pick => pick.dish == dish) else Pick { dish })
  if at < parts.size { parts[at] = picks } else { parts.push(picks) }
  meal.kind = :set_meal(parts)
}

pub fn drop_empty_parts(edit block: Block) {
  claim block.parts() == (old block).parts()

  if block.kind is :set_meal(_) { block.kind = :set_meal(block.parts()) }
}

// All is as it was, in the same order, but perhaps for the sizes in a set meal.
spec fn differs_only_in_sizes(now: Block, before: Block) -> Bool {
  :set_meal(old_parts) = before.kind else return identical(now, before)
  :set_meal(parts) = now.kind else return false
  identical(now, Block { ..before, kind: now.kind })
    and parts.size == old_parts.size
    and every at, part in parts {
      part.size == old_parts[at].size
        and every index, pick in part { pick.dish == old_parts[at][index].dish }
    }
}

// That dish has that size in that part, and nothing else has changed.
spec fn has_chosen(now: Block, before: Block, part: Int, dish: Int, size: ChosenSize) -> Bool {
  differs_only_in_sizes(now, before) and every at, picks in before.parts_in_form() {
    every index, pick in picks {
      now.parts_in_form()[at][index].size
        == if at == part and pick.dish == dish { size } else { pick.size }
    }
  }
}

// None chooses any size. This goes by the name, since another tab may have just moved the rows.
pub fn choose_size(edit menu: Menu, meal: Int, part: Size, dish: Int, name: Text?) {
  spec size = if (old menu).block_or_shelved(dish) is some(it) {
    size_called(name, it)
  } else {
    none
  }

  // No price, dish or other set meal changes, nor any other size in this one.
  claim identical(menu, Menu { ..old menu, courses: menu.courses })
  claim menu.courses.size == (old menu.courses).size and every at, course in old menu.courses {
    identical(menu.courses[at], Course { ..course, blocks: menu.courses[at].blocks })
      and menu.courses[at].blocks.size == course.blocks.size
      and every index, block in course.blocks {
        identical(menu.courses[at].blocks[index], block)
          or (block.id == meal
            and size is some(wanted)
            and has_chosen(menu.courses[at].blocks[index], block, part, dish, wanted))
      }
  }

  chosen = size_called(name, menu.block_or_shelved(dish) else return) else return
  change_block(edit menu, meal, it => set_size(edit it, part, dish, chosen))
}

fn size_called(name: Text?, dish: Block) -> ChosenSize? {
  claim if name is none {
    result == ChosenSize.any_size
  } else if dish.prices.any(it => size_name(it) == name) {
    result is some(:row(at)) and dish.prices.get(at) is some(price) and size_name(price) == name
  } else {
    result is none
  }

  wanted = name else return ChosenSize.any_size
  ChosenSize.row(try dish.prices.find_where(it => size_name(it) == wanted))
}

fn set_size(edit meal: Block, part: Size, dish: Int, size: ChosenSize) {
  claim has_chosen(meal, old meal, part, dish, size)

  if edit meal.kind is :set_meal(parts) and part < parts.size {
    parts[part] =
      parts[part].map(pick => if pick.dish == dish { Pick { dish, size } } else { pick })
  }
}

// It's the row that it was, or another for the same size, and is removed only if there's neither.
spec fn outlasts(now: ChosenSize, before: ChosenSize, prices: [Price], gone: Int) -> Bool {
  :row(was) = before else return now == before
  left = prices[..gone] + prices[gone + 1..]
  match now {
    :any_size => false
    :row(at) if was == gone => left.get(at) is some(twin) and are_one_size(twin, prices[gone])
    :row(at) => identical(left.get(at), prices.get(was))
    :removed => was == gone and not left.any(it => are_one_size(it, prices[gone]))
  }
}

// The dish has lost just that row, and a set meal has the sizes that it had.
spec fn follows_removal(now: Block, before: Block, dish: Block, gone: Int) -> Bool {
  opaque

  prices = if before.id == dish.id { dish.prices.without(gone) } else { before.prices }
  identical(now.prices, prices)
    and differs_only_in_sizes(Block { ..now, prices: before.prices }, before)
    and every at, picks in before.parts_in_form() {
      every index, pick in picks {
        size = now.parts_in_form()[at][index].size
        if pick.dish == dish.id {
          outlasts(size, pick.size, dish.prices, gone)
        } else {
          size == pick.size
        }
      }
    }
}

// Removes one row of a block's sizes. Every set meal, shelved or not, keeps the size that it chose.
pub fn remove_size(edit menu: Menu, id: Int, gone: Size) {
  claim if (old menu).block(id) is some(dish) and gone < dish.prices.size {
    every at, course in old menu.courses {
      every index, block in course.blocks {
        follows_removal(menu.courses[at].blocks[index], block, dish, gone)
      }
    }
  }

  claim if (old menu).block(id) is some(dish) and gone < dish.prices.size {
    every at, shelved in old menu.shelf {
      follows_removal(menu.shelf[at].block, shelved.block, dish, gone)
    }
  }

  dish = menu.block(id) else return
  if gone >= dish.prices.size { return }
  change_every_block(edit menu, block => follow_removal(edit block, dish, gone))
}

fn follow_removal(edit block: Block, dish: Block, gone: Size) {
  require gone < dish.prices.size
  claim follows_removal(block, old block, dish, gone)

  if block.id == dish.id { block.prices = dish.prices[..gone] + dish.prices[gone + 1..] }
  change_sizes(edit block, pick => {
    if pick.dish == dish.id { after_removal(pick.size, dish.prices, gone) } else { pick.size }
  })
}

fn after_removal(chosen: ChosenSize, prices: [Price], gone: Size) -> ChosenSize {
  require gone < prices.size
  claim outlasts(result, chosen, prices, gone)

  :row(at) = chosen else return chosen
  if at != gone {
    return :row(if at > gone { at - 1 } else { at })
  }

  left = prices[..gone] + prices[gone + 1..]
  twin = left.find_where(it => are_one_size(it, prices[gone])) else return :removed
  :row(twin)
}

pub fn change_sizes(edit meal: Block, size_for: fn(Pick) -> ChosenSize) {
  :set_meal(parts) = meal.kind else return
  meal.kind = :set_meal(parts.map(part => part.map(pick => Pick { ..pick, size: size_for(pick) })))
}
