part of editions

// `==` ignores the order of a size's ticks and own prices, and so does all that decides what
// prints.
proof fn equal_blocks_are_ticked_alike(one: Block, other: Block, edition: Edition) {
  require one == other
  claim is_ticked(one, edition) == is_ticked(other, edition)

  prove every at, price in one.prices {
    price.is_filled() == other.prices[at].is_filled()
      and price.editions.has(edition) == other.prices[at].editions.has(edition)
  } by {
    equal_prices_are_filled_alike(price, other.prices[at])
  }

  prove one.filled_prices().is_empty() == other.filled_prices().is_empty()
  prove one.lacks_sizes_in(edition) == other.lacks_sizes_in(edition)
}

proof fn equal_prices_are_filled_alike(one: Price, other: Price) {
  require one == other
  claim one.is_filled() == other.is_filled()

  prove every edition: Edition { one.has_own(edition) == other.has_own(edition) }
}

// A dish has no parts to lack, so each one that a printed set meal counted on is printed too.
proof fn ticked_dishes_are_printed(
  menu: Menu,
  edition: Edition,
  ticked: [Block],
  printed: [Course],
) {
  require every block in ticked {
    menu.courses.any(
      course => course.editions.has(edition) and course.blocks.any(it => identical(it, block))
    ) and is_ticked(block, edition)
  }

  require every course in menu.courses {
    every block in course.blocks {
      if course.editions.has(edition)
          and counts_as_ticked(block, edition)
          and (block.is_food() or not course.has_heading())
          and not block.is_blank()
          and not lacks_a_part(block, ticked, edition) {
        printed.any(it => it.id == course.id and it.blocks.any(kept => identical(kept, block)))
      }
    }
  }

  claim every course in menu.courses {
    every dish in course.blocks {
      if course.editions.has(edition) and is_ticked(dish, edition) and dish.kind is :dish {
        in_order(printed).any(it => identical(it, dish))
      }
    }
  }

  claim every dish in ticked {
    dish.kind is not :dish or in_order(printed).any(it => identical(it, dish))
  }
}
