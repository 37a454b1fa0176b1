import test_tabs { css, open_tab }
import ./reading { printed }

with test_tabs

test "a change can be undone and redone, and outlasts a reload" {
  tab = open_tab("/")
  expect tab.is_disabled("Undo")
  tab.click("Roasted Tomato at lunch")
  tab.press("ctrl+z")
  expect printed(tab, "name")[0] == "Roasted Tomato"
  tab.click("Redo")
  tab.reload()
  expect printed(tab, "name")[0] == "Clam Chowder"
}

test "typing in one field is one step, and typing in the next is another" {
  tab = open_tab("/")
  for typed in ["B", "Bro", "Broths"] { tab.type(css("#course-20"), typed) }
  tab.type(css("#course-30"), "Greens")
  tab.click("Undo")
  expect printed(tab, "course")[..2] == ["BROTHS", "SALADS"]
  tab.click("Undo")
  expect printed(tab, "course")[0] == "SOUPS" and tab.is_disabled("Undo")
}

test "two tabs keep each other's changes, and neither can undo the other's" {
  (first, second) = (open_tab("/"), open_tab("/"))
  first.click("Roasted Tomato at lunch")
  second.click("Clam Chowder at lunch")
  expect printed(first, "name")[0] == "French Onion" and first.is_disabled("Undo")
  expect printed(second, "name")[0] == "French Onion"
}

test "Undo doesn't erase a change from another tab that this one hasn't heard of yet" {
  tab = open_tab("/")
  tab.click("Roasted Tomato at lunch")
  tab.store(:unsent, "menu", `{"title": "Elsewhere", "courses": [], "next_id": 0}`, is_heard: false)
  tab.click("Undo")
  expect printed(tab, "title") == ["Elsewhere"]
}

test "a new dish that was undone until it's empty can be redone after its form has closed" {
  tab = open_tab("/")
  tab.click("Add a dish to Soups")
  tab.type("Name", "Borscht")
  tab.click("Undo")
  tab.click("Edit Latte")
  expect not tab.is_disabled("Redo")
  tab.click("Redo")
  expect printed(tab, "name").has("Borscht")
}
