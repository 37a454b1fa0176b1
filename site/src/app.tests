import test_tabs { css, open_tab }
import ./reading { printed }
import ./steps { show }

with test_tabs

test "each edition shows its own courses and legend" {
  tab = open_tab("/")
  expect printed(tab, "course")
    == ["SOUPS", "SALADS", "SANDWICHES", "SANDWICHES", "SET MEALS", "SWEETS", "DRINKS"]
  expect printed(tab, "continued") == ["continued"]
  expect printed(tab, "legend").last() == "Contains shellfish"
  show(tab, "Dinner")
  expect printed(tab, "course").has("MAINS") and not printed(tab, "course").has("SANDWICHES")
  show(tab, "Takeout")
  expect printed(tab, "legend") == ["Vegetarian", "Vegan", "Gluten free", "Contains nuts"]
}

test "a phone shows one side at a time, and a tap on the menu goes to that dish" {
  tab = open_tab("/")
  tab.resize(360, 740)
  expect tab.is_visible("Edit Latte") and printed(tab, "name") == []
  expect not tab.overflows_horizontally(css("html"))
  tab.click("See the menu")
  expect not tab.is_visible("Edit Latte") and not tab.overflows_horizontally(css("html"))
  tab.click(css(".preview text", text: "Latte"))
  expect tab.value("Name") == "Latte" and tab.is_focused("Name")
}

test "nothing that's done at random breaks the page" {
  set_time_limit(180s)
  open_tab("/").run_random_steps(120)
}
