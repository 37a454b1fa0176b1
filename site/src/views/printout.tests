import test_tabs { css, open_tab }
import ../reading { printed, show }

with test_tabs

test "what's printed is the previewed edition, with none of the editor or its flags" {
  tab = open_tab("/")
  show(tab, "Dinner")
  tab.click("Remove Roast Chicken")
  previewed = tab.texts(css(".preview text"))
  expect tab.count(css(".flagged")) == 1 and tab.is_visible("Print")
  tab.set_printing(true)
  expect tab.texts(css(".printout text")) == previewed
  expect not tab.is_visible(css(".flagged")) and not tab.is_visible("Print")
}

test "all three editions can be seen and printed together, each on its own paper" {
  tab = open_tab("/")
  show(tab, "All three")
  expect printed(tab, "edition") == ["LUNCH", "DINNER", "TAKEOUT"]
  tab.set_printing(true)
  expect tab.texts(css("[data-paper=letter] [data-role=edition]")) == ["LUNCH", "DINNER"]
  expect tab.texts(css("[data-paper=letter_wide] [data-role=edition]")) == ["TAKEOUT"]
  tab.set_printing(false)
  tab.click("Open the dinner edition")
  expect printed(tab, "edition") == ["DINNER"]
}

test "Print asks first only if what it would print has a flag" {
  tab = open_tab("/")
  tab.click("Remove Grilled Cheese")
  show(tab, "Dinner")
  tab.click("Print")
  expect not tab.is_visible("Print anyway")
  show(tab, "All three")
  tab.click("Print")
  expect tab.is_visible("Print with 1 flag?")
  expect tab.is_visible("The Mill Street Lunch: Grilled Cheese is off the menu.")
  tab.click("Print anyway")
}
