// What each edition charges for a size.
import ./menu { Edition, Menu, Price }

pub fn printed_amount(price: Price, edition: Edition, menu: Menu) -> Text {
  menu.price_style.format(price.amount_in(edition))
}
