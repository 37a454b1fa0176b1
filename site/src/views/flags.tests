import test_tabs { BrowserTab, css, open_tab }
import ../reading { entry, show }

with test_tabs

fn flags(tab: BrowserTab, block: Int) -> List<Text> { tab.texts(css("#block-{block} .flag span")) }

test "removing a dish flags every set meal that includes it, until it's put back" {
  tab = open_tab("/")
  expect tab.count(css(".flag, .flagged")) == 0
  tab.click("Remove Roasted Tomato")
  expect tab.is_visible(
    "Removed Roasted Tomato. That flags The Mill Street Lunch and Three-Course Supper."
  )
  expect flags(tab, 61) == ["Roasted Tomato is off the menu."] and flags(tab, 62) == flags(tab, 61)
  expect tab.attribute(css(".preview .flagged"), "data-block") == "61"
  expect entry(tab, 61)[3..] == ["Red Lentil", "VG", "with", "Grilled Cheese", "V"]
  tab.click(css("#block-62 .flag button"))
  expect tab.count(css(".flag, .flagged")) == 0
}

test "removing a course flags the set meals that include its dishes" {
  tab = open_tab("/")
  for label in ["More for Soups", "Remove course"] { tab.click(label) }
  expect flags(tab, 61) == ["Roasted Tomato is off the menu.", "Red Lentil is off the menu."]
  expect flags(tab, 62) == ["Roasted Tomato is off the menu."] and tab.is_visible("2 flags")
}

test "a dish that's unticked flags its set meal in that edition alone" {
  tab = open_tab("/")
  tab.click("Grilled Cheese at takeout")
  expect flags(tab, 61) == ["Grilled Cheese isn’t in the takeout edition."] and flags(tab, 62) == []
  expect not tab.is_visible("1 flag")
  expect tab.texts(css("[role=tab]:has(.dot)")) == ["Takeout"]
  show(tab, "Takeout")
  tab.click("1 flag")
  tab.click(css(".finding"))
  expect tab.value("Name") == "The Mill Street Lunch" and tab.is_focused("Name")
}

test "a flag outlasts the dish's deletion, and goes when the set meal drops that dish" {
  tab = open_tab("/")
  tab.click("Remove Grilled Cheese")
  show(tab, "Shelf")
  tab.click("Delete Grilled Cheese")
  show(tab, "Dishes")
  expect flags(tab, 61) == ["A deleted dish is off the menu."]
  tab.click("Edit The Mill Street Lunch")
  tab.press_in("Part 2", "backspace")
  expect flags(tab, 61) == []
}

test "a currency sign by itself is flagged, and a pasted price is printed in the menu's style" {
  tab = open_tab("/")
  tab.click("Edit Latte")
  tab.type("Price 1", "$")
  tab.type("Price 2", "4,5\u{a0}€")
  expect (flags(tab, 82), entry(tab, 82)[2]) == (["“$” doesn’t look like a price."], "4.50")
}

test "slips in a dish's prices are flagged, and nothing that was typed is lost" {
  tab = open_tab("/")
  tab.click("Edit Latte")
  tab.type("Size 2", "small")
  tab.type("Price 2", "5..0")
  expect flags(tab, 82)
    == ["It has two prices for the same size.", "“5..0” doesn’t look like a price."]
  expect entry(tab, 82)[1] == "4.25 / 5..0" and tab.is_visible("2 flags")
  for field in ["Name", "Price 1", "Price 2"] { tab.type(field, "") }
  expect flags(tab, 82) == ["It has no name.", "It has no price."]
}
