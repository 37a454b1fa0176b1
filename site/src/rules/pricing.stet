// What each edition charges for a size.
import ./amounts { read_cents }
import ./design { Markup, Step }
import ./menu { Edition, Menu, Price, as_seen, is_blank }

// It may have its sign, as in "10%".
pub fn read_markup(typed: Str) -> Markup? {
  seen = as_seen(typed)
  Markup.of(try (seen.strip_suffix("%") else seen).trim().parse_digits(10))
}

pub fn marked_up(cents: Int, markup: Markup, step: Step) -> i128 {
  require cents >= 0

  // It's the least multiple of the step that covers the exact markup. At 0%, nothing is rounded.
  claim if markup == 0 {
    result == cents
  } else {
    result % step.cents == 0
      and (result - step.cents) * 100 < cents * (100 + markup) <= result * 100
  }

  // The café never charges less than usual, nor a whole unit over double, and free stays free.
  claim cents <= result < 2 * cents + 100 and (result == 0) == (cents == 0)

  if markup == 0 { return cents }
  per_step = 100 * step.cents
  (i128(cents) * (100 + markup) + per_step - 1) / per_step * step.cents
}

// Whether the edition goes by the usual price, and has a markup to add to it.
pub fn takes_markup(price: Price, edition: Edition, menu: Menu) -> Bool {
  menu.setup(edition).markup > 0 and not price.has_own(edition)
}

pub fn printed_amount(price: Price, edition: Edition, menu: Menu) -> Text {
  // It's the edition's own price if there is one, or else the usual price with that edition's
  // markup.
  claim if price.own.get(edition) is some(own) and not is_blank(own) {
    result == menu.price_style.format(own)
  } else if read_cents(price.amount) is some(usual) {
    result == menu.price_style.spell(
      marked_up(usual, menu.setup(edition).markup, menu.setup(edition).step)
    )
  } else {
    result == menu.price_style.format(price.amount)
  }

  if takes_markup(price, edition, menu) and read_cents(price.amount) is some(cents) {
    setup = menu.setup(edition)
    return menu.price_style.spell(marked_up(cents, setup.markup, setup.step))
  }

  menu.price_style.format(price.amount_in(edition))
}

// All that an edition can see of a size is the same in both.
spec fn are_alike_in(edition: Edition, one: Price, other: Price) -> Bool {
  one.size == other.size
    and one.amount == other.amount
    and one.own.get(edition) == other.own.get(edition)
    and one.editions.has(edition) == other.editions.has(edition)
}

// Whether a size prints in an edition, and at what price, owes nothing to another edition's own
// prices, ticks or markup.
pub proof fn editions_are_priced_apart(
  edition: Edition,
  before: Price,
  after: Price,
  menu_before: Menu,
  menu_after: Menu,
) {
  require are_alike_in(edition, before, after)
  require menu_before.price_style == menu_after.price_style
  require identical(menu_before.setups.get(edition), menu_after.setups.get(edition))
  claim before.is_printed_in(edition) == after.is_printed_in(edition)
  claim printed_amount(before, edition, menu_before) == printed_amount(after, edition, menu_after)
}

pub fn set_own_price(edit price: Price, edition: Edition, typed: Str) {
  claim price.own_amount(edition) == typed and identical(price.editions, old price.editions)
  claim every other: Edition { other == edition or are_alike_in(other, price, old price) }

  if typed.is_empty() { price.own.swap_remove(edition) } else { price.own[edition] = typed }
}

pub fn flip_size(edit price: Price, edition: Edition) {
  claim price.editions.has(edition) != (old price.editions).has(edition)

  // An unticked size keeps its prices.
  claim identical(price.own, old price.own)
  claim every other: Edition { other == edition or are_alike_in(other, price, old price) }

  if not price.editions.add(edition) { price.editions.swap_remove(edition) }
}
