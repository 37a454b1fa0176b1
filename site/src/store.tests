import test_tabs { css, open_tab }
import ./reading { choose_file, printed, show }

with test_tabs

test "a change can be undone and redone, and outlasts a reload" {
  tab = open_tab("/")
  expect tab.is_disabled("Undo")
  tab.click("Roasted Tomato at lunch")
  tab.press("ctrl+z")
  expect printed(tab, "name")[0] == "Roasted Tomato"
  tab.click("Redo")
  tab.reload()
  expect printed(tab, "name")[0] == "Clam Chowder"
}

test "typing in one field is one step, and typing in the next is another" {
  tab = open_tab("/")
  for typed in ["B", "Bro", "Broths"] { tab.type(css("#course-20"), typed) }
  tab.type(css("#course-30"), "Greens")
  tab.click("Undo")
  expect printed(tab, "course")[..2] == ["BROTHS", "SALADS"]
  tab.click("Undo")
  expect printed(tab, "course")[0] == "SOUPS" and tab.is_disabled("Undo")
}

test "two tabs keep each other's changes, and neither can undo the other's" {
  (first, second) = (open_tab("/"), open_tab("/"))
  first.click("Roasted Tomato at lunch")
  second.click("Clam Chowder at lunch")
  expect printed(first, "name")[0] == "French Onion" and first.is_disabled("Undo")
  expect printed(second, "name")[0] == "French Onion"
}

test "Undo doesn't erase a change from another tab that this one hasn't heard of yet" {
  tab = open_tab("/")
  tab.click("Roasted Tomato at lunch")
  tab.store(:unsent, "menu", `{"title": "Elsewhere", "courses": [], "next_id": 0}`, is_heard: false)
  tab.click("Undo")
  expect printed(tab, "title") == ["Elsewhere"]
}

test "a new dish that was undone until it's empty can be redone after its form has closed" {
  tab = open_tab("/")
  tab.click("Add a dish to Soups")
  tab.type("Name", "Borscht")
  tab.click("Undo")
  tab.click("Edit Latte")
  expect not tab.is_disabled("Redo")
  tab.click("Redo")
  expect printed(tab, "name").has("Borscht")
}

test "all that was undone can be redone, whatever is looked at in between" {
  undone = each(1..=4)
  tab = open_tab("/")
  for label in ["New", "Blank menu", "Add a dish to Mains"] { tab.click(label) }
  for (field, text) in [("Name", "Pie"), ("Price 1", "7")] { tab.type(field, text) }
  tab.click("Vegan")
  finished = tab.stored(:unsent, "menu")
  for _ in 0..undone { tab.click("Undo") }
  for name in ["Dinner", "All three", "Marks", "Shelf", "Dishes", "Design"] { show(tab, name) }
  for chosen in ["2 columns", "Classic", "Claret"] { tab.click(chosen) }
  expect not tab.is_disabled("Redo")
  for _ in 0..undone { tab.click("Redo") }
  expect tab.stored(:unsent, "menu") == finished
}

test "a menu that was opened with large ids is still there after a change and a reload" {
  tab = open_tab("/")
  choose_file(tab, `{"title": "Mine", "courses": [{"id": 999999999}], "next_id": 1000000000}`)
  tab.click("Add a course")
  tab.reload()
  expect printed(tab, "title") == ["Mine"]
}
