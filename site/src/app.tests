import test_tabs { css, open_tab, role }
import ./reading { entry, flags, has_no_flags, parts, printed }
import ./sample_ids { first_added, mill_street_lunch }
import ./steps { show }

with test_tabs

test "README.md's example goes as it says" {
  tab = open_tab("/")
  tab.click("Remove Red Lentil")
  expect flags(tab, mill_street_lunch) == ["Red Lentil is off the menu."]

  tab.click("Add a dish to Soups")
  tab.type("Name", "Leek & Potato")
  expect (tab.value("Size 1"), tab.value("Size 2")) == ("Cup", "Bowl")
  tab.type("Price 1", "5")
  tab.type("Price 2", "8.50")
  for label in ["Vegetarian", "Done"] { tab.click(label) }
  expect entry(tab, first_added).join(" ") == "Leek & Potato V 5.00 8.50"

  for label in ["Edit The Mill Street Lunch", "Remove: Red Lentil"] { tab.click(label) }
  tab.type("Part 1", "Leek")
  tab.click(role(:option, "Leek & Potato"))
  expect has_no_flags(tab)
  expect parts(tab, mill_street_lunch)
    == "Roasted Tomato VG or Leek & Potato V with Grilled Cheese V"

  show(tab, "All three")
  tab.click("Print")
  expect not tab.is_visible("Print anyway")
  tab.set_printing(true)
  expect tab.count(css(".leaf")) == 3
  expect tab.texts(css(".leaf [data-role=edition]")) == ["LUNCH", "DINNER", "TAKEOUT"]
}

test "each edition shows its own courses and legend" {
  tab = open_tab("/")
  expect printed(tab, "course")
    == ["SOUPS", "SALADS", "SANDWICHES", "SANDWICHES", "SET MEALS", "SWEETS", "DRINKS"]
  expect printed(tab, "continued") == ["continued"]
  expect printed(tab, "legend").last() == "Contains shellfish"
  show(tab, "Dinner")
  expect printed(tab, "course").has("MAINS") and not printed(tab, "course").has("SANDWICHES")
  show(tab, "Takeout")
  expect printed(tab, "legend") == ["Vegetarian", "Vegan", "Gluten free", "Contains nuts"]
}

test "a phone shows one side at a time, and a tap on the menu goes to that dish" {
  tab = open_tab("/")
  tab.resize(360, 740)
  expect tab.is_visible("Edit Latte") and printed(tab, "name") == []
  expect not tab.overflows_horizontally(css("html"))
  tab.click("See the menu")
  expect not tab.is_visible("Edit Latte") and not tab.overflows_horizontally(css("html"))
  tab.click(css(".preview text", text: "Latte"))
  expect tab.value("Name") == "Latte" and tab.is_focused("Name")
}

test "nothing that's done at random breaks the page" {
  set_time_limit(180s)
  open_tab("/").run_random_steps(120)
}
