import test_tabs { open_tab }
import ./reading { printed, show }

with test_tabs

test "each edition shows its own courses and legend" {
  tab = open_tab("/")
  expect printed(tab, "course")
    == ["SOUPS", "SALADS", "SANDWICHES", "SANDWICHES", "SET MEALS", "SWEETS", "DRINKS"]
  expect printed(tab, "continued") == ["continued"]
  expect printed(tab, "legend").last() == "Contains shellfish"
  show(tab, "Dinner")
  expect printed(tab, "course").has("MAINS") and not printed(tab, "course").has("SANDWICHES")
  show(tab, "Takeout")
  expect printed(tab, "legend") == ["Vegetarian", "Vegan", "Gluten free", "Contains nuts"]
}
