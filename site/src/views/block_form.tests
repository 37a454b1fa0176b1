import test_tabs { css, open_tab, role }
import ../reading { entry, printed }
import ../sample_ids { first_added }

with test_tabs

test "a new soup starts with the course's sizes, and prints as it's typed" {
  tab = open_tab("/")
  tab.click("Add a dish to Soups")
  expect tab.is_focused("Name") and (tab.value("Size 1"), tab.value("Size 2")) == ("Cup", "Bowl")
  tab.type("Name", "Borscht")
  tab.type("Description", "With dill")
  tab.type("Price 1", "4,5")
  tab.type("Price 2", "$7")
  tab.click("Gluten free")
  tab.click("Vegetarian")
  for _ in 0..2 { tab.click("Vegan") }
  expect tab.texts(css("form [aria-pressed=true] .code")) == ["V", "GF"]
  tab.click("Done")
  expect entry(tab, first_added) == ["Borscht", "V", "GF", "4.50", "7.00", "With dill"]
  expect printed(tab, "name")[3..6] == ["Red Lentil", "Borscht", "Beet & Walnut"]
  expect tab.is_focused("Edit Borscht")
  expect tab.texts(css("#block-{first_added} small span")) == ["Cup 4.50 · Bowl 7.00", "V", "GF"]
}

test "a new set meal takes only the sizes of one that has no parts yet" {
  tab = open_tab("/")
  tab.click("Edit The Mill Street Lunch")
  tab.type("Size 1", "Adult")
  tab.click("Add a set meal to Set Meals")
  expect tab.count(css("form .price")) == 1 and tab.value("Size 1") == ""
  tab.type("Name", "Feast")
  tab.type("Size 1", "Child")
  tab.click("Add a set meal to Set Meals")
  expect (tab.value("Name"), tab.value("Size 1")) == ("", "Child")
}

test "a new size gets a column, which goes again with its last price" {
  tab = open_tab("/")
  tab.click("Edit French Onion")
  tab.click("Add a size")
  tab.type("Size 2", "lar")
  tab.click(role(:option, "Large"))
  tab.type("Price 2", "15")
  expect printed(tab, "size")[..4] == ["CUP", "BOWL", "LARGE", "HALF"]
  tab.click("Remove size 1")
  expect (tab.value("Size 1"), tab.value("Price 1")) == ("Large", "15")
  tab.type("Price 1", "")
  expect printed(tab, "size")[..3] == ["CUP", "BOWL", "HALF"]
}

test "a dish that's left empty is dropped, and one that's half filled is kept" {
  tab = open_tab("/")
  tab.click("Add a dish to Soups")
  tab.click("Add a dish to Soups")
  expect tab.count("Edit Unnamed dish") == 1
  tab.press("escape")
  expect tab.count("Edit Unnamed dish") == 0
  tab.click("Add a dish to Soups")
  tab.type("Description", "With dill")
  tab.click("Edit Latte")
  tab.reload()
  tab.click("Edit Unnamed dish")
  expect tab.value("Description") == "With dill"
}

test "a click on the printed page opens that dish, and a copy of it can be changed alone" {
  tab = open_tab("/")
  tab.click(css(".preview text", text: "French Onion"))
  expect tab.value("Name") == "French Onion" and tab.value("Price 1") == "11"
  tab.click("Duplicate")
  tab.type("Name", "Leek")
  expect printed(tab, "name")[2..5] == ["French Onion", "Leek", "Red Lentil"]
}

test "Undo puts back what's in the open form too" {
  tab = open_tab("/")
  tab.click("Edit French Onion")
  tab.type("Price 1", "99")
  tab.click("Undo")
  expect tab.value("Price 1") == "11"
}

test "the form says so when its dish isn't in the edition on show" {
  tab = open_tab("/")
  tab.click("Edit Roast Chicken")
  expect tab.texts(css("form .hint")) == ["The lunch edition, which is on show, doesn’t have this."]
  tab.click(role(:tab, "Dinner"))
  expect tab.texts(css("form .hint")) == []
}
