// Undo by its button and by the keys, in the fields and out of them.
import test_tabs { css, open_tab }
import ./reading { edit_by_edition, printed, prices_by_edition, show }

with test_tabs

test "Ctrl+Z doesn't give a size the price of one that was removed" {
  tab = open_tab("/")
  edit_by_edition(tab, "Roasted Tomato")
  tab.type("Lunch price 1", "4")
  for label in ["Done", "Edit Roasted Tomato"] { tab.click(label) }
  for key in ["end", "backspace"] { tab.press_in("Lunch price 1", key) }
  for label in ["Remove size 1", "Price 1"] { tab.click(label) }
  tab.press("ctrl+z")
  expect prices_by_edition(tab, 22) == ["5.00, 8.00", "5.00, 8.00", "5.00, 8.00"]
}

test "Ctrl+Z doesn't give an edition the hours of another" {
  tab = open_tab("/")
  show(tab, "Design")
  tab.click("Set up takeout")
  tab.type("Hours", "daily from 11 until 3")
  for label in ["Set up lunch", "Hours"] { tab.click(label) }
  tab.press("ctrl+z")
  expect printed(tab, "tagline")[1] == "daily from 11 until 3"
  tab.click("Set up takeout")
  expect printed(tab, "tagline")[1] == "all day"
}

test "Ctrl+Z takes back what has just been typed, and Redo's keys bring it back" {
  tab = open_tab("/")
  tab.click("Edit Grilled Cheese")
  for key in ["end", "x"] { tab.press_in("Name", key) }
  tab.press("ctrl+z")
  expect tab.value("Name") == "Grilled Cheese" and printed(tab, "name").has("Grilled Cheese")
  tab.press(each("ctrl+shift+z", "ctrl+y"))
  expect printed(tab, "name").has("Grilled Cheesex") and tab.is_focused(css("#block-name"))
}
