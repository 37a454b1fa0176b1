// Finds what's wrong with a set meal: a dish or a size that a guest can't have, an edition that
// it's left out of, or a promise that one of its dishes breaks.
import ./editions { editions_of, has_ticked_dish, printed_blocks, ticked_blocks }
import ./meal_sizes { chosen_row, printed_size, size_name }
import ./menu { Block, ChosenSize, Edition, Mark, Menu, Pick, has_id, in_order, is_blank }
import ./offers { meal_offers }

// Why a set meal can't offer a dish: it's off the menu, or out of these of the meal's editions.
pub type Absence = removed | not_in(List<Edition>)

pub data MissingDish { dish: Int, absence: Absence }

pub fn missing_dishes(meal: Block, menu: Menu) -> List<MissingDish> {
  claim every missing: MissingDish {
    result.has(missing)
      == (meal.includes(missing.dish) and why_missing(missing.dish, meal, menu) == missing.absence)
  }

  dishes = meal.picks().map(pick => pick.dish)
  dishes.filter_map(dish => {
    why_missing(dish, meal, menu).map(absence => MissingDish { dish, absence })
  })
}

fn why_missing(dish: Int, meal: Block, menu: Menu) -> Absence? {
  spec is_on_menu = has_id(menu.blocks(), dish)
  claim (result == Absence.removed) == not is_on_menu

  // It names just the meal's editions that lack the dish, each once and in order.
  claim every edition: Edition {
    if is_on_menu
        and ticked_blocks(menu, edition) returns ticked
        and printed_blocks(menu, edition) returns printed {
      (result is some(:not_in(named)) and named.has(edition))
        == (has_id(ticked, meal.id) and not has_id(printed, dish))
    }
  }

  claim if result is some(:not_in(named)) {
    not named.is_empty() and every at in 1..named.size { Int(named[at - 1]) < Int(named[at]) }
  }

  if not has_id(menu.blocks(), dish) { return Absence.removed }

  // `has_ticked_dish` is only here for speed. A ticked dish is always printed, so the whole edition
  // needn't be worked out for every dish of every set meal.
  lacking = Edition.all.filter(edition => {
    not has_ticked_dish(menu, edition, dish)
      and has_id(ticked_blocks(menu, edition), meal.id)
      and not has_id(printed_blocks(menu, edition), dish)
  })

  if lacking.is_empty() { none } else { Absence.not_in(lacking) }
}

// Why a chosen size doesn't print.
pub type Lapse = removed | unnamed | unticked(name: Text)

pub data MissingSize { dish: Int, lapse: Lapse, editions: List<Edition> }

// The dish and the set meal are both ticked for the edition, and the chosen size doesn't print.
spec fn goes_unsized(pick: Pick, dish: Block, meal: Block, menu: Menu, edition: Edition) -> Bool {
  pick.dish == dish.id
    and pick.size is not :any_size
    and printed_size(dish, pick.size, edition) is none
    and ticked_blocks(menu, edition).has(dish)
    and ticked_blocks(menu, edition).has(meal)
}

pub fn missing_sizes(meal: Block, menu: Menu) -> List<MissingSize> {
  // A chosen size is never left off unless the owner has been told.
  claim every pick in meal.picks() {
    every dish in in_order(menu.courses) {
      every edition: Edition {
        if goes_unsized(pick, dish, meal, menu, edition) {
          result.any(missing => missing.dish == dish.id and missing.editions.has(edition))
        }
      }
    }
  }

  meal.picks().flat_map(pick => missing_sizes_of(pick, meal, menu))
}

fn missing_sizes_of(pick: Pick, meal: Block, menu: Menu) -> List<MissingSize> {
  claim every dish in in_order(menu.courses) {
    every edition: Edition {
      if goes_unsized(pick, dish, meal, menu, edition) {
        result.any(missing => missing.dish == dish.id and missing.editions.has(edition))
      }
    }
  }

  if pick.size is :any_size { return [] }
  menu.blocks().filter_map(dish => missing_size(pick, dish, meal, menu))
}

fn missing_size(pick: Pick, dish: Block, meal: Block, menu: Menu) -> MissingSize? {
  // It names just the editions where that's so.
  claim every edition: Edition {
    (result is some(missing) and missing.editions.has(edition))
      == goes_unsized(pick, dish, meal, menu, edition)
  }

  claim if result is some(missing) { missing.dish == dish.id and not missing.editions.is_empty() }

  if pick.dish != dish.id or pick.size is :any_size { return none }
  unsized = Edition.all.filter(edition => printed_size(dish, pick.size, edition) is none)
  if unsized.is_empty() { return none }
  (with_dish, with_meal) = (editions_of(dish, menu), editions_of(meal, menu))
  editions = unsized.filter(edition => with_dish.has(edition) and with_meal.has(edition))
  if editions.is_empty() { return none }
  MissingSize { dish: dish.id, lapse: lapse_of(dish, pick.size), editions }
}

fn lapse_of(dish: Block, chosen: ChosenSize) -> Lapse {
  price = chosen_row(dish, chosen) else return :removed
  if is_blank(price.size) { :unnamed } else { :unticked(size_name(price)) }
}

// The editions that a set meal is ticked for, but left out of.
pub fn editions_without(meal: Block, menu: Menu) -> List<Edition> {
  claim every edition: Edition {
    result.has(edition)
      == (has_id(ticked_blocks(menu, edition), meal.id)
        and not has_id(printed_blocks(menu, edition), meal.id))
  }

  Edition.all.filter(edition => {
    has_id(ticked_blocks(menu, edition), meal.id)
      and not has_id(printed_blocks(menu, edition), meal.id)
  })
}

pub data BrokenPromise { dish: Int, mark: Mark }

spec fn breaks_promise(dish: Block, meal: Block, mark: Mark, edition: Edition) -> Bool {
  meal_offers(meal, dish, edition)
    and mark.kind == :promise
    and meal.marks.has(mark.id)
    and not dish.marks.has(mark.id)
}

// A dish counts if the meal would offer it in one of its editions, even while the meal is left out.
pub fn broken_promises(meal: Block, menu: Menu) -> List<BrokenPromise> {
  // A printed set meal's promise is on every dish that it offers, or else that dish is named here.
  claim every edition: Edition {
    every dish in printed_blocks(menu, edition) {
      every mark in menu.marks {
        if has_id(printed_blocks(menu, edition), meal.id)
            and breaks_promise(dish, meal, mark, edition) {
          result.has(BrokenPromise { dish: dish.id, mark })
        }
      }
    }
  }

  promises = menu.marks.filter(mark => mark.kind == :promise and meal.marks.has(mark.id))
  if promises.is_empty() { return [] }

  var on_offer = List<Block>()
  for at, edition in Edition.all {
    invariant every done in Edition.all[..at] {
      has_all_offered(on_offer, meal, ticked_blocks(menu, done), done)
    }

    ticked = ticked_blocks(menu, edition)
    if has_id(ticked, meal.id) {
      on_offer += ticked.filter(it => meal_offers(meal, it, edition))
    }
  }

  prove every edition: Edition {
    has_all_offered(on_offer, meal, ticked_blocks(menu, edition), edition)
  }

  dishes = meal.picks().map(pick => pick.dish)
  broken = unmarked(dishes, promises, on_offer)
  prove every id: Int { dishes.has(id) == meal.includes(id) }

  broken
}

// If the meal is one of these ticked blocks, `on_offer` has each of them that it offers.
spec fn has_all_offered(on_offer: [Block], meal: Block, ticked: [Block], edition: Edition) -> Bool {
  not has_id(ticked, meal.id) or every block in ticked {
    if meal_offers(meal, block, edition) { on_offer.any(it => identical(it, block)) }
  }
}

fn unmarked(dishes: [Int], promises: [Mark], blocks: [Block]) -> List<BrokenPromise> {
  claim every broken: BrokenPromise {
    result.has(broken)
      == (dishes.has(broken.dish)
        and promises.has(broken.mark)
        and blocks.any(it => it.id == broken.dish and not it.marks.has(broken.mark.id)))
  }

  dishes.flat_map(dish => {
    promises
      .filter(mark => blocks.any(it => it.id == dish and not it.marks.has(mark.id)))
      .map(mark => BrokenPromise { dish, mark })
  })
}
