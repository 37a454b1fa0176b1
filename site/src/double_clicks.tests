// A click that takes a row away slides the next row under the pointer.
import test_tabs { BrowserTab, css, open_tab, wait }
import ./reading { prices, printed, saved_text }
import ./sample_ids { mill_street_lunch, roasted_tomato }
import ./steps { pick, show }

with test_tabs

// Gives Roasted Tomato more sizes, after Cup and Bowl.
fn add_sizes(tab: BrowserTab, sizes: [(Str, Str)]) {
  tab.click("Edit Roasted Tomato")
  for at, (size, amount) in sizes {
    tab.click("Add a size")
    tab.type("Size {at + 3}", size)
    tab.type("Price {at + 3}", amount)
  }
}

// Pointing first moves the test to a real browser, where the second click goes by position.
fn double_click(tab: BrowserTab, target: Str) {
  tab.point_at(target, 8.0, 8.0)
  tab.double_click(target)
}

test "a double click removes one size, and two clicks a second apart remove two" {
  tab = open_tab("/")
  add_sizes(tab, [("Pot", "12")])
  double_click(tab, "Remove size 1")
  expect prices(tab, roasted_tomato) == "8.00, 12.00"
  expect (tab.value("Size 1"), tab.value("Size 2")) == ("Bowl", "Pot")
  tab.click("Undo")
  expect prices(tab, roasted_tomato) == "5.00, 8.00, 12.00" and printed(tab, "size")[0] == "CUP"
  for _ in 0..2 {
    wait(1s)
    tab.click("Remove size 1")
  }

  expect prices(tab, roasted_tomato) == "12.00"
}

// Each list in the editor that has a button which takes its own row away.
type Rows = sizes | dishes | dishes_in_a_part | flags | shelf_put_back | shelf_delete

// Makes the list at least three rows long, and returns the button in one of the first two.
fn button_in(tab: BrowserTab, rows: Rows, at: Int) -> Text {
  dishes = ["Roasted Tomato", "Red Lentil", "Grilled Cheese"]
  if rows is :flags | :shelf_put_back | :shelf_delete {
    for dish in dishes {
      tab.click("Remove {dish}")
      wait(1s)
    }

    if rows is not :flags { show(tab, "Shelf") }
  }

  match rows {
    :sizes => {
      add_sizes(tab, [("Pot", "12"), ("Vat", "20")])
      "Remove size {at + 1}"
    }
    :dishes => ["Remove Clam Chowder", "Remove French Onion"][at]
    :dishes_in_a_part => {
      tab.click("Edit The Mill Street Lunch")
      pick(tab, "Part 1", "Cortado")
      "Remove: {dishes[at]}"
    }
    :flags => css("#block-{mill_street_lunch} .flag:nth-of-type({at + 1}) button")
    :shelf_put_back => "Put back {dishes[2 - at]}"
    :shelf_delete => "Delete {dishes[2 - at]}"
  }
}

test "in every list, a double click on a row's button does just what one click does" {
  set_time_limit(120s)
  (rows, at) = (each(Rows.all), each(0, 1))
  tab = open_tab("/")
  tab.click("Latte at lunch")
  button = button_in(tab, rows, at)
  before = saved_text(tab)
  double_click(tab, button)
  after = saved_text(tab)
  expect after != before
  tab.click("Undo")
  expect saved_text(tab) == before
  wait(1s)
  tab.click(button)
  expect saved_text(tab) == after
}

test "the focus goes on to the next size's button" {
  tab = open_tab("/")
  add_sizes(tab, [("Pot", "12")])
  tab.press_in("Remove size 1", "enter")
  expect prices(tab, roasted_tomato) == "8.00, 12.00" and tab.is_focused("Remove size 1")
}
