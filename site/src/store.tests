import test_tabs { css, open_tab }
import ./older_saves { without_kinds }
import ./reading { prices_by_edition, printed, saved_text }
import ./sample_ids {
  filter_coffee, first_added, mill_street_lunch, roasted_tomato, salads_course, soups_course,
}
import ./steps { choose_file, edit_by_edition, reload_with, show }

with test_tabs

test "a change can be undone and redone, and outlasts a reload" {
  tab = open_tab("/")
  expect tab.is_disabled("Undo")
  tab.click("Roasted Tomato at lunch")
  tab.press("ctrl+z")
  expect printed(tab, "name")[0] == "Roasted Tomato"
  tab.click("Redo")
  tab.reload()
  expect printed(tab, "name")[0] == "Clam Chowder"
}

test "typing in one field is one step, and typing in the next is another" {
  tab = open_tab("/")
  for typed in ["B", "Bro", "Broths"] { tab.type(css("#course-{soups_course}"), typed) }
  tab.type(css("#course-{salads_course}"), "Greens")
  tab.click("Undo")
  expect printed(tab, "course")[..2] == ["BROTHS", "SALADS"]
  tab.click("Undo")
  expect printed(tab, "course")[0] == "SOUPS" and tab.is_disabled("Undo")
}

test "two tabs keep each other's changes, and neither can undo the other's" {
  (first, second) = (open_tab("/"), open_tab("/"))
  first.click("Roasted Tomato at lunch")
  second.click("Clam Chowder at lunch")
  expect printed(first, "name")[0] == "French Onion" and first.is_disabled("Undo")
  expect printed(second, "name")[0] == "French Onion"
}

test "Undo doesn't erase a change from another tab that this one hasn't heard of yet" {
  tab = open_tab("/")
  tab.click("Roasted Tomato at lunch")
  tab.store(:unsent, "menu", `{"title": "Elsewhere", "courses": [], "next_id": 0}`, is_heard: false)
  tab.click("Undo")
  expect printed(tab, "title") == ["Elsewhere"]
}

test "a new dish that was undone until it's empty can be redone after its form has closed" {
  tab = open_tab("/")
  tab.click("Add a dish to Soups")
  tab.type("Name", "Borscht")
  tab.click("Undo")
  tab.click("Edit Latte")
  expect not tab.is_disabled("Redo")
  tab.click("Redo")
  expect printed(tab, "name").has("Borscht")
}

test "all that was undone can be redone, whatever is looked at in between" {
  undone = each(1..=4)
  tab = open_tab("/")
  for label in ["New", "Blank menu", "Add a dish to Mains"] { tab.click(label) }
  for (field, text) in [("Name", "Pie"), ("Price 1", "7")] { tab.type(field, text) }
  tab.click("Vegan")
  finished = saved_text(tab)
  for _ in 0..undone { tab.click("Undo") }
  for name in ["Dinner", "All three", "Marks", "Shelf", "Dishes", "Design"] { show(tab, name) }
  for chosen in ["2 columns", "Classic", "Claret"] { tab.click(chosen) }
  expect not tab.is_disabled("Redo")
  for _ in 0..undone { tab.click("Redo") }
  expect saved_text(tab) == finished
}

test "a menu that was opened with large ids is still there after a change and a reload" {
  tab = open_tab("/")
  choose_file(tab, `{"title": "Mine", "courses": [{"id": 999999999}], "next_id": 1000000000}`)
  tab.click("Add a course")
  tab.reload()
  expect printed(tab, "title") == ["Mine"]
}

test "own prices, size ticks and markups outlast the shelf, a reload, a file, Duplicate and Undo" {
  set_time_limit(120s)
  tab = open_tab("/")
  edit_by_edition(tab, "Roasted Tomato")
  tab.type("Dinner price 2", "9.50")
  tab.click("Size 1 at dinner")
  show(tab, "Design")
  tab.click("Set up takeout")
  tab.type("Markup, in %", "10")
  show(tab, "Dishes")
  expected: List<Text> = ["5.00, 8.00", "9.50", "5.50, 9.00"]
  expect prices_by_edition(tab, roasted_tomato) == expected

  tab.click("Remove Roasted Tomato")
  tab.click(css("#block-{mill_street_lunch} .flag button"))
  expect prices_by_edition(tab, roasted_tomato) == expected
  tab.reload()
  expect prices_by_edition(tab, roasted_tomato) == expected
  tab.click("Save to a file")
  other = open_tab("/", browser: "phone")
  choose_file(other, tab.downloads()[0].body)
  expect prices_by_edition(other, roasted_tomato) == expected

  for label in ["Edit Roasted Tomato", "Duplicate"] { tab.click(label) }
  expect prices_by_edition(tab, first_added) == expected
  tab.type("Dinner price 2", "12")
  expect prices_by_edition(tab, first_added)[1] == "12.00"
    and prices_by_edition(tab, roasted_tomato) == expected
  tab.click("Undo")
  expect prices_by_edition(tab, first_added) == expected and tab.value("Dinner price 2") == "9.50"
}

test "an older save prints the prices that it did" {
  tab = open_tab("/")
  reload_with(tab, without_kinds.replace(`"3.75"`, `"3.71"`))
  expect prices_by_edition(tab, filter_coffee) == ["3.00, 3.71", "3.00, 3.71", "3.00, 3.71"]
  expect tab.count(css(".alert, .differs")) == 0
}
