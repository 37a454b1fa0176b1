// Finds the set meals that name a dish which a guest can't have, or promise more than a dish does.
import ./editions { has_ticked_dish, printed_blocks, ticked_blocks }
import ./menu { Block, Edition, Mark, Menu, has_id }
import ./offers { meal_offers }

// Why a set meal can't offer a dish: it's off the menu, or out of these of the meal's editions.
pub type Reason = removed | left_out(List<Edition>)

pub data Flag { dish: Int, reason: Reason }

pub fn flags_on(meal: Block, menu: Menu) -> List<Flag> {
  claim every flag: Flag {
    result.has(flag)
      == (meal.includes(flag.dish) and why_missing(flag.dish, meal, menu) == flag.reason)
  }

  dishes = meal.picks().map(pick => pick.dish)
  dishes.filter_map(dish => why_missing(dish, meal, menu).map(reason => Flag { dish, reason }))
}

fn why_missing(dish: Int, meal: Block, menu: Menu) -> Reason? {
  spec is_on_menu = has_id(menu.blocks(), dish)
  claim (result == Reason.removed) == not is_on_menu

  // It names just the meal's editions that lack the dish, each once and in order.
  claim every edition: Edition {
    if is_on_menu
        and ticked_blocks(menu, edition) returns ticked
        and printed_blocks(menu, edition) returns printed {
      (result is some(:left_out(named)) and named.has(edition))
        == (has_id(ticked, meal.id) and not has_id(printed, dish))
    }
  }

  claim if result is some(:left_out(named)) {
    not named.is_empty() and every at in 1..named.size { Int(named[at - 1]) < Int(named[at]) }
  }

  if not has_id(menu.blocks(), dish) { return Reason.removed }
  lacking = Edition.all.filter(edition => {
    not has_ticked_dish(menu, edition, dish)
      and has_id(ticked_blocks(menu, edition), meal.id)
      and not has_id(printed_blocks(menu, edition), dish)
  })

  if lacking.is_empty() { none } else { Reason.left_out(lacking) }
}

// The editions that a set meal is ticked for, but left out of.
pub fn editions_without(meal: Block, menu: Menu) -> List<Edition> {
  claim every edition: Edition {
    result.has(edition)
      == (has_id(ticked_blocks(menu, edition), meal.id)
        and not has_id(printed_blocks(menu, edition), meal.id))
  }

  Edition.all.filter(edition => {
    has_id(ticked_blocks(menu, edition), meal.id)
      and not has_id(printed_blocks(menu, edition), meal.id)
  })
}

pub data BrokenPromise { dish: Int, mark: Mark }

spec fn breaks_promise(dish: Block, meal: Block, mark: Mark, edition: Edition) -> Bool {
  meal_offers(meal, dish, edition)
    and mark.kind == :promise
    and meal.marks.has(mark.id)
    and not dish.marks.has(mark.id)
}

// A dish counts if the meal would offer it in one of its editions, even while the meal is left out.
pub fn broken_promises(meal: Block, menu: Menu) -> List<BrokenPromise> {
  // A printed set meal's promise is on every dish that it offers, or else that dish is named here.
  claim every edition: Edition {
    every dish in printed_blocks(menu, edition) {
      every mark in menu.marks {
        if has_id(printed_blocks(menu, edition), meal.id)
            and breaks_promise(dish, meal, mark, edition) {
          result.has(BrokenPromise { dish: dish.id, mark })
        }
      }
    }
  }

  promises = menu.marks.filter(mark => mark.kind == :promise and meal.marks.has(mark.id))
  if promises.is_empty() { return [] }

  var beside = List<Block>()
  for at, edition in Edition.all {
    invariant every done in Edition.all[..at] {
      is_among(meal, ticked_blocks(menu, done), done, beside)
    }

    ticked = ticked_blocks(menu, edition)
    if has_id(ticked, meal.id) {
      beside += ticked.filter(it => meal_offers(meal, it, edition))
    }
  }

  prove every edition: Edition {
    is_among(meal, ticked_blocks(menu, edition), edition, beside)
  }

  dishes = meal.picks().map(pick => pick.dish)
  broken = unmarked(dishes, promises, beside)
  prove every id: Int { dishes.has(id) == meal.includes(id) }

  broken
}

spec fn is_among(meal: Block, blocks: [Block], edition: Edition, beside: [Block]) -> Bool {
  not has_id(blocks, meal.id) or every block in blocks {
    if meal_offers(meal, block, edition) { beside.any(it => identical(it, block)) }
  }
}

fn unmarked(dishes: [Int], promises: [Mark], blocks: [Block]) -> List<BrokenPromise> {
  claim every broken: BrokenPromise {
    result.has(broken)
      == (dishes.has(broken.dish)
        and promises.has(broken.mark)
        and blocks.any(it => it.id == broken.dish and not it.marks.has(broken.mark.id)))
  }

  dishes.flat_map(dish => {
    promises
      .filter(mark => blocks.any(it => it.id == dish and not it.marks.has(mark.id)))
      .map(mark => BrokenPromise { dish, mark })
  })
}
