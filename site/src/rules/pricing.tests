import ./design { Setup }
import ./fixtures { small_menu }

fn at_dinner(price: Price, markup: Markup, step: Step) -> Text {
  var menu = small_menu()
  menu.setups[:dinner] = Setup { markup, step }
  printed_amount(price, :dinner, menu)
}

test "a usual price is raised exactly, and then rounded up to the step" {
  expect Step.all.map(step => at_dinner(Price { amount: "3.75" }, 10, step))
    == ["4.13", "4.15", "4.25", "4.50", "5.00"]

  // In floating point, each of these is a hair over its multiple.
  expect at_dinner(Price { amount: "3" }, 10, :cent) == "3.30"
  expect at_dinner(Price { amount: "50" }, 10, :whole) == "55.00"

  // This is a hundredth of a cent over 1.02.
  expect at_dinner(Price { amount: "1.01" }, 1, :cent) == "1.03"
}

test "at 0%, nothing is rounded" (step: Step) {
  expect at_dinner(Price { amount: "8.51" }, 0, step) == "8.51"
}

test "an own price, and one that isn't a number, is never marked up" (markup: Markup, step: Step) {
  var price = Price { amount: each("MP", "12 / lb", "+2", "1,200") }
  price.own[:dinner] = " "
  expect at_dinner(price, markup, step) == price.amount
  price.amount = "10"
  price.own[:dinner] = "10.1"
  expect at_dinner(price, markup, step) == "10.10"
}

test "the largest sum that can be read can be doubled" {
  expect at_dinner(Price { amount: "92233720368547758.07" }, 100, :whole) == "184467440737095517.00"
}

test "a markup is a whole percentage from 0 to 100, and nothing else" (markup: Markup) {
  expect read_markup(each("{markup}", " {markup} ", "{markup}%", "{markup} %")) == markup
  expect read_markup(each("101", "-5", "7.5", "7,5", "", "%", "1 0", "1e1", "ten", "9".repeat(30)))
    is none
}
