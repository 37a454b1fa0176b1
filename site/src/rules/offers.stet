// Which of its dishes a set meal offers in an edition, part by part.
import ./meal_sizes { chosen_row, is_sold, is_unticked, printed_size }
import ./menu { Block, Edition, Pick, has_dish }

// Whether this pick offers this dish, in an edition that has the dish.
pub fn pick_offers(pick: Pick, dish: Block, edition: Edition) -> Bool {
  claim result == (pick.dish == dish.id and not is_unticked(dish, pick.size, edition))

  if pick.dish != dish.id { return false }
  price = chosen_row(dish, pick.size) else return true
  is_sold(price, dish, edition)
}

pub fn part_offers(part: [Pick], dish: Block, edition: Edition) -> Bool {
  part.any(pick => pick_offers(pick, dish, edition))
}

pub fn meal_offers(meal: Block, dish: Block, edition: Edition) -> Bool {
  meal.parts().any(part => part_offers(part, dish, edition))
}

// A dish as a set meal lists it.
pub data Offer { dish: Block, size: Text? }

spec fn offers_for(part: [Pick], printed: [Block], edition: Edition) -> [Offer] {
  part.flat_map(pick => {
    printed
      .filter(dish => pick_offers(pick, dish, edition))
      .map(dish => Offer { dish, size: printed_size(dish, pick.size, edition) })
  })
}

spec fn is_sold_as_chosen(offers: [Offer], part: [Pick], edition: Edition) -> Bool {
  every offer in offers {
    part.any(pick => pick.dish == offer.dish.id and not is_unticked(offer.dish, pick.size, edition))
  }
}

// The dishes that a set meal lists in an edition that prints these blocks, part by part.
pub fn offered(meal: Block, printed: [Block], edition: Edition) -> List<List<Offer>> {
  // A guest is never offered a dish that isn't on the menu in their hands.
  claim every offers in result {
    every offer in offers { printed.has(offer.dish) and meal.includes(offer.dish.id) }
  }

  // Nor is a guest offered one whose size in that part isn't sold there.
  claim every offers in result {
    meal.parts().any(part => is_sold_as_chosen(offers, part, edition))
  }

  // Every other dish of the meal's that is on that menu is listed.
  claim every dish in printed {
    if meal_offers(meal, dish, edition) {
      result.any(offers => offers.any(offer => offer.dish == dish))
    }
  }

  // The parts keep their order, and so do the dishes in each, which have the sizes that were
  // chosen for them there. Only a part with none left goes.
  spec left = meal.parts().filter(part => printed.any(it => part_offers(part, it, edition)))
  claim result.size == left.size
  claim every at, part in left { identical(result[at], offers_for(part, printed, edition)) }

  meal.parts()
    .filter(part => printed.any(it => part_offers(part, it, edition)))
    .map(part => offers_in(part, printed, edition))
}

fn offers_in(part: [Pick], printed: [Block], edition: Edition) -> List<Offer> {
  claim identical(result, offers_for(part, printed, edition))
  claim is_sold_as_chosen(result, part, edition)
  claim every offer in result { printed.has(offer.dish) and has_dish(part, offer.dish.id) }
  claim every dish in printed {
    if part_offers(part, dish, edition) { result.any(offer => offer.dish == dish) }
  }

  part.flat_map(pick => {
    printed
      .filter(dish => pick_offers(pick, dish, edition))
      .map(dish => Offer { dish, size: printed_size(dish, pick.size, edition) })
  })
}
