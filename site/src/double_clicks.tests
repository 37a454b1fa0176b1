// A click that takes a row away slides the next row under the pointer.
import test_tabs { BrowserTab, open_tab, wait }
import ./reading { prices, printed }

with test_tabs

// Gives Roasted Tomato more sizes, after Cup and Bowl.
fn add_sizes(tab: BrowserTab, sizes: [(Str, Str)]) {
  tab.click("Edit Roasted Tomato")
  for at, (size, amount) in sizes {
    tab.click("Add a size")
    tab.type("Size {at + 3}", size)
    tab.type("Price {at + 3}", amount)
  }
}

// Pointing first moves the test to a real browser, where the second click goes by position.
fn double_click(tab: BrowserTab, target: Str) {
  tab.point_at(target, 8.0, 8.0)
  tab.double_click(target)
}

test "a double click removes one size, and two clicks a second apart remove two" {
  tab = open_tab("/")
  add_sizes(tab, [("Pot", "12")])
  double_click(tab, "Remove size 1")
  expect prices(tab, 22) == "8.00, 12.00"
  expect (tab.value("Size 1"), tab.value("Size 2")) == ("Bowl", "Pot")
  tab.click("Undo")
  expect prices(tab, 22) == "5.00, 8.00, 12.00" and printed(tab, "size")[0] == "CUP"
  for _ in 0..2 {
    wait(1s)
    tab.click("Remove size 1")
  }

  expect prices(tab, 22) == "12.00"
}
