import test_tabs { css, open_tab }
import ../reading { page, printed }
import ../steps { show, use_large_print }

with test_tabs

test "what's printed is the previewed edition, with none of the editor or its flags" {
  tab = open_tab("/")
  show(tab, "Dinner")
  tab.click("Remove Roast Chicken")
  previewed = page(tab)
  expect tab.count(css(".flagged")) == 1 and tab.is_visible("Print")
  tab.set_printing(true)
  expect tab.texts(css(".printout text")) == previewed
  expect not tab.is_visible(css(".flagged")) and not tab.is_visible("Print")
}

test "all three editions can be seen and printed together, each on its own paper" {
  tab = open_tab("/")
  show(tab, "All three")
  expect printed(tab, "edition") == ["LUNCH", "DINNER", "TAKEOUT"]
  expect tab.texts(css(".overview span"))
    == ["Lunch · 1 page", "Dinner · 1 page", "Takeout · 1 page"]
  tab.set_printing(true)
  expect tab.texts(css("[data-paper=letter] [data-role=edition]")) == ["LUNCH", "DINNER"]
  expect tab.texts(css("[data-paper=letter_wide] [data-role=edition]")) == ["TAKEOUT"]
  tab.set_printing(false)
  tab.click("Open the dinner edition")
  expect printed(tab, "edition") == ["DINNER"]
}

test "side by side, each edition has its own flags and its own count of pages" {
  tab = open_tab("/")
  tab.click("Red Lentil at takeout")
  show(tab, "All three")
  expect tab.count(css(".overview .flagged")) == 1
  expect tab.count(css("[aria-label='Open the takeout edition'] .flagged")) == 1
  use_large_print(tab, "US Letter")
  expect tab.texts(css(".overview span"))
    == ["Lunch · 2 pages", "Dinner · 1 page", "Takeout · 1 page"]
}

test "every page is printed, each with the legend" {
  tab = open_tab("/")
  names = printed(tab, "name")
  use_large_print(tab, "US Letter")
  tab.set_printing(true)
  expect tab.count(css(".leaf")) == 2

  // At this size, some names take two lines.
  expect tab.texts(css(".leaf [data-role=name]")).join(" ") == names.join(" ")
  expect tab.count(css(".leaf [data-role=legend]", text: "Vegan")) == 2
}

test "Print asks first only if what it would print has a flag" {
  tab = open_tab("/")
  tab.click("Remove Grilled Cheese")
  show(tab, "Dinner")
  tab.click("Print")
  expect not tab.is_visible("Print anyway")
  show(tab, "All three")
  tab.click("Print")
  expect tab.is_visible("Print with 2 flags?")
  expect tab.is_visible("The Mill Street Lunch: Grilled Cheese is off the menu.")
  tab.click("Print anyway")
}
