// What each edition charges for a size.
import ./amounts { read_cents }
import ./design { Markup, Step }
import ./menu { Edition, Menu, Price, as_seen }

// It may have its sign, as in "10%".
pub fn read_markup(typed: Str) -> Markup? {
  seen = as_seen(typed)
  Markup.of(try (seen.strip_suffix("%") else seen).trim().parse_digits(10))
}

pub fn marked_up(cents: Int, markup: Markup, step: Step) -> i128 {
  require cents >= 0

  // It's the least multiple of the step that covers the exact markup. At 0%, nothing is rounded.
  claim if markup == 0 {
    result == cents
  } else {
    result % step.cents == 0
      and (result - step.cents) * 100 < cents * (100 + markup) <= result * 100
  }

  // The café never charges less than usual, nor a whole unit over double, and free stays free.
  claim cents <= result < 2 * cents + 100 and (result == 0) == (cents == 0)

  if markup == 0 { return cents }
  per_step = 100 * step.cents
  (i128(cents) * (100 + markup) + per_step - 1) / per_step * step.cents
}

// Whether the edition goes by the usual price, and has a markup to add to it.
pub fn takes_markup(price: Price, edition: Edition, menu: Menu) -> Bool {
  menu.setup(edition).markup > 0 and not price.has_own(edition)
}

pub fn printed_amount(price: Price, edition: Edition, menu: Menu) -> Text {
  if takes_markup(price, edition, menu) and read_cents(price.amount) is some(cents) {
    setup = menu.setup(edition)
    return menu.price_style.spell(marked_up(cents, setup.markup, setup.step))
  }

  menu.price_style.format(price.amount_in(edition))
}

pub fn set_own_price(edit price: Price, edition: Edition, typed: Str) {
  if typed.is_empty() { price.own.swap_remove(edition) } else { price.own[edition] = typed }
}

pub fn flip_size(edit price: Price, edition: Edition) {
  if not price.editions.add(edition) { price.editions.swap_remove(edition) }
}
