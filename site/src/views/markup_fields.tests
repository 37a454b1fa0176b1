import test_tabs { BrowserTab, css, open_tab }
import ../reading { dotted, flags, outcomes, page_of, prices }
import ../sample_ids {
  filter_coffee, grilled_cheese, mill_street_lunch, mushroom_risotto, red_lentil, roasted_tomato,
  todays_catch,
}
import ../steps { edit_by_edition, show }

with test_tabs

const field = "Markup, in %"

fn mark_up(tab: BrowserTab, edition: Str, markup: Str, step: Str) {
  show(tab, "Design")
  tab.click("Set up {edition}")
  tab.type(field, markup)
  tab.type("Step", step)
}

test "a markup raises one edition's usual prices, and rounds them up to its step" {
  tab = open_tab("/")
  before = ["Lunch", "Dinner"].map(edition => page_of(tab, edition))
  show(tab, "Design")
  tab.click("Set up takeout")
  expect (tab.value(field), tab.value("Step")) == ("0", "quarter")
  tab.type(field, "10")
  expect [roasted_tomato, red_lentil, grilled_cheese, mill_street_lunch, filter_coffee].map(
    id => prices(tab, id)
  ) == ["5.50, 9.00", "5.50, 9.50", "11.00", "15.50", "3.50, 4.25"]
  expect ["Lunch", "Dinner"].map(edition => page_of(tab, edition)) == before
  expect tab.value(field) == "0"
  mark_up(tab, "takeout", "10", "0.01")
  expect prices(tab, filter_coffee) == "3.30, 4.13"

  show(tab, "Dishes")
  edit_by_edition(tab, "Grilled Cheese")
  expect outcomes(tab) == ["10.00", "not sold", "11.00 incl. 10%"]
  expect tab.value("Price 1") == "10"
  tab.type("Takeout price 1", "10.10")
  for step in Step.all {
    mark_up(tab, "takeout", "10", step.label)
    expect prices(tab, grilled_cheese) == "10.10"
  }

  mark_up(tab, "takeout", "0", "1.00")
  expect prices(tab, red_lentil) == "5.00, 8.50"
}

test "a price that can't be marked up prints as typed, and is flagged if it has a digit" {
  tab = open_tab("/")
  mark_up(tab, "dinner", "15", "1.00")
  expect (prices(tab, mushroom_risotto), prices(tab, todays_catch)) == ("25.00", "MP")
    and dotted(tab) == []
  show(tab, "Dishes")
  edit_by_edition(tab, "Today’s Catch")
  tab.type("Price 1", "12 / lb")
  expect prices(tab, todays_catch) == "12 / lb" and dotted(tab) == ["Dinner"]
  expect flags(tab, todays_catch) == ["“12 / lb” can’t be marked up in the dinner edition."]
  expect outcomes(tab) == ["not sold", "12 / lb", "not sold"]
  tab.type("Dinner price 1", "14 / lb")
  expect prices(tab, todays_catch) == "14 / lb" and flags(tab, todays_catch) == []
}

test "a markup that's refused says why, and leaves nothing of what it began with" {
  tab = open_tab("/")
  mark_up(tab, "dinner", "15", "1.00")
  for refused in ["101", "-5", "7.5", ""] {
    tab.type(field, "")
    for key in refused.chars { tab.press("{key}") }
    expect tab.value(field) == refused and prices(tab, mushroom_risotto) == "25.00"
    expect tab.texts(css(".markup .alert"))
      == ["A markup is a whole number from 0 to 100, so it’s still 15%."]
  }

  tab.press("tab")
  expect tab.count(css(".markup .alert")) == 1
  tab.reload()
  show(tab, "Design")
  tab.click("Set up dinner")
  expect tab.value(field) == "15" and tab.count(css(".markup .alert")) == 0
}

test "Undo and Redo show in the field, whatever was left in it" {
  tab = open_tab("/")
  show(tab, "Design")
  tab.type(field, "20")
  tab.press("enter")
  tab.type(field, "x")
  expect prices(tab, grilled_cheese) == "12.00"
  tab.click("Undo")
  expect (tab.value(field), prices(tab, grilled_cheese)) == ("0", "10.00")
  tab.click("Redo")
  expect tab.value(field) == "20" and tab.count(css(".markup .alert")) == 0
}

test "the markup's field is level with the step's" {
  tab = open_tab("/")
  show(tab, "Design")
  expect (tab.bounding_box(field).y - tab.bounding_box("Step").y).abs() < 1.0
}
