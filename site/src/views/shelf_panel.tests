import test_tabs { css, open_tab }
import ../reading { printed }
import ../steps { show }

with test_tabs

test "a removed dish waits on the shelf, and goes back to its place" {
  tab = open_tab("/")
  tab.click("Remove Clam Chowder")
  expect printed(tab, "name")[1] == "French Onion"
  tab.reload()
  show(tab, "Shelf")
  expect tab.texts(css(".shelf strong, .shelf small")) == ["Clam Chowder", "From Soups"]
  tab.click("Put back Clam Chowder")
  expect printed(tab, "name")[1] == "Clam Chowder" and tab.count(css(".shelf li")) == 0
}

test "a dish that's put back twice is there once" {
  tab = open_tab("/")
  tab.click("Edit Clam Chowder")
  tab.click("Remove Clam Chowder")
  tab.click("Undo")
  tab.click("Put back")
  expect printed(tab, "name")[..3] == ["Roasted Tomato", "Clam Chowder", "French Onion"]
}

test "a removed course's dishes are shelved, and can be deleted" {
  tab = open_tab("/")
  tab.click("More for Salads")
  tab.click("Remove course")
  expect printed(tab, "course")[..2] == ["SOUPS", "SANDWICHES"]
  expect tab.texts(css(".sections .badge")) == ["2"]
  show(tab, "Shelf")
  tab.click("Delete Beet & Walnut")
  expect tab.texts(css(".shelf strong")) == ["Little Gem Caesar"]
}

test "a double click doesn't also remove the dish that slides under the pointer" {
  tab = open_tab("/")
  tab.point_at("Remove Clam Chowder", 10.0, 10.0)
  tab.double_click("Remove Clam Chowder")
  expect printed(tab, "name")[..2] == ["Roasted Tomato", "French Onion"]
}

test "only the latest removal has a notice, and its button puts back that dish" {
  tab = open_tab("/")
  for label in ["Remove Clam Chowder", "Remove French Onion", "Put back"] { tab.click(label) }
  expect printed(tab, "name")[..3] == ["Roasted Tomato", "French Onion", "Red Lentil"]
}
