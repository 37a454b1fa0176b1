// Finds what's wrong with a block's prices, going by what each edition prints.
import unicode
import ./amounts { looks_mistyped, read_cents }
import ./editions { editions_of, ticked_blocks }
import ./menu { Block, Edition, Menu, Price }
import ./price_tables { heading_of }
import ./pricing { takes_markup }

pub type Slip = no_price | repeated_size | mistyped(amount: Text) | not_marked_up(amount: Text)

// `editions` has those where the slip is true, and `is_everywhere` says that the block has no
// other.
pub data PriceFlag { slip: Slip, editions: List<Edition>, is_everywhere: Bool }

// The flags of a dish or a set meal.
pub fn price_flags(block: Block, menu: Menu) -> List<PriceFlag> {
  // A flag has just those of the block's editions where it's true, and no slip goes without one.
  claim every flag in result {
    not flag.editions.is_empty() and every edition: Edition {
      flag.editions.has(edition)
        == (ticked_blocks(menu, edition).has(block)
          and slips_in(block, edition, menu).has(flag.slip))
    }
  }

  claim every edition in editions_of(block, menu) {
    every slip in slips_in(block, edition, menu) { result.any(flag => flag.slip == slip) }
  }

  // A guest is never left without a price unless the owner has been told.
  claim every edition in editions_of(block, menu) {
    if block.prices_in(edition).is_empty() {
      result.any(flag => flag.slip is :no_price and flag.editions.has(edition))
    }
  }

  all = editions_of(block, menu)
  found = all.flat_map(edition => slips_in(block, edition, menu).map(slip => (edition, slip)))
  prove every edition: Edition {
    every slip: Slip {
      found.has((edition, slip)) == (all.has(edition) and slips_in(block, edition, menu).has(slip))
    }
  }

  gathered(found, all)
}

// One flag for each slip, however many editions it was found in.
fn gathered(found: [(Edition, Slip)], all: [Edition]) -> List<PriceFlag> {
  claim every flag in result {
    found.any(it => it.1 == flag.slip) and every edition: Edition {
      flag.editions.has(edition) == (all.has(edition) and found.has((edition, flag.slip)))
    }
  }

  claim every it in found { result.any(flag => flag.slip == it.1) }

  Set.of(found.map(it => it.1)).keys().map(slip => {
    editions = all.filter(edition => found.has((edition, slip)))
    PriceFlag { slip, editions, is_everywhere: editions.size == all.size }
  })
}

fn slips_in(block: Block, edition: Edition, menu: Menu) -> List<Slip> {
  prices = block.prices_in(edition)
  if prices.is_empty() { return [:no_price] }
  slips = prices.filter_map(price => slip_in(price, edition, menu))
  if Set.of(prices.map(heading_of)).size < prices.size {
    [Slip.repeated_size] + slips
  } else {
    slips
  }
}

fn slip_in(price: Price, edition: Edition, menu: Menu) -> Slip? {
  typed = price.amount_in(edition)
  if read_cents(typed) is not none { return none }
  if looks_mistyped(typed) { return Slip.mistyped(unicode.trim(typed)) }
  if takes_markup(price, edition, menu) and has_digit(typed) {
    return Slip.not_marked_up(unicode.trim(typed))
  }

  none
}

fn has_digit(text: Str) -> Bool { unicode.split_where(text, unicode.is_digit).size > 1 }
