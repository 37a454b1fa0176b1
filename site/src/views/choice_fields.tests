import test_tabs { BrowserTab, css, open_tab, role }
import ../reading { entry }

with test_tabs

fn pick(tab: BrowserTab, part: Str, dish: Str) {
  tab.type(part, dish.first_bytes(6))
  tab.click(role(:option, dish))
}

test "a set meal is built from the menu's dishes, and prints their marks" {
  tab = open_tab("/")
  tab.click("Add a set meal to Set Meals")
  tab.type("Name", "Tea Time")
  pick(tab, "Part 1", "Latte")
  pick(tab, "Part 1", "Cortado")
  pick(tab, "Part 2", "Chocolate Pot")
  tab.type("Price 1", "10")
  expect entry(tab, 100).join(" ") == "Tea Time 10.00 Latte or Cortado with Chocolate Pot V GF"
}

test "a part that loses its last dish goes, and the next moves up" {
  tab = open_tab("/")
  tab.click("Edit The Mill Street Lunch")
  tab.press_in("Part 1", "backspace")
  tab.press_in("Part 1", "backspace")
  expect tab.texts(css(".chip .dish")) == ["Grilled Cheese"] and tab.count("Part 3") == 0
  expect entry(tab, 61)[3..] == ["Grilled Cheese", "V"]
}

test "a set meal follows a dish that's renamed" {
  tab = open_tab("/")
  tab.click("Edit Grilled Cheese")
  tab.type("Name", "Toastie")
  expect entry(tab, 61).join(" ").ends_with("Red Lentil VG with Toastie V")
}

test "a set meal's form points out a dish that has gone, and offers only dishes" {
  tab = open_tab("/")
  tab.click("Remove Red Lentil")
  tab.click("Edit The Mill Street Lunch")
  expect tab.texts(css(".chip .missing")) == ["Red Lentil"]
  tab.type("Part 3", "ee")
  offered = tab.texts(role(:option))
  expect offered.has("Beet & Walnut") and not offered.has("Three-Course Supper")
}
