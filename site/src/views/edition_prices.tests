import test_tabs { css, open_tab }
import ../reading {
  dotted, entry, flags, has_no_flags, legend_codes, outcomes, page_of, prices, prices_by_edition,
  printed,
}
import ../sample_ids {
  chocolate_pot, clam_chowder, cortado, first_added, french_onion, mill_street_lunch, red_lentil,
  roasted_tomato, sourdough_note, three_course_supper,
}
import ../steps { edit_by_edition, show }

with test_tabs

test "an own price prints in its edition alone, until it's cleared" {
  tab = open_tab("/")
  edit_by_edition(tab, "Roasted Tomato")
  tab.type("Dinner price 2", "9.50")
  expect prices_by_edition(tab, roasted_tomato) == ["5.00, 8.00", "5.00, 9.50", "5.00, 8.00"]
  expect outcomes(tab) == ["5.00", "5.00", "5.00", "8.00", "9.50 own", "8.00"]
  show(tab, "Dinner")
  expect entry(tab, three_course_supper).has("Roasted Tomato") and has_no_flags(tab)
  tab.type("Price 2", "8.25")
  expect prices_by_edition(tab, roasted_tomato) == ["5.00, 8.25", "5.00, 9.50", "5.00, 8.25"]
  tab.type("Dinner price 2", each("", " "))
  expect prices_by_edition(tab, roasted_tomato) == ["5.00, 8.25", "5.00, 8.25", "5.00, 8.25"]
}

test "a size that's unticked on every dish loses its heading, in that edition alone" {
  tab = open_tab("/")
  before = ["Lunch", "Takeout"].map(edition => page_of(tab, edition))
  for soup in ["Roasted Tomato", "Clam Chowder"] {
    edit_by_edition(tab, soup)
    tab.click("Size 1 at dinner")
  }

  expect outcomes(tab) == ["6.50", "not sold", "not sold", "10.50", "10.50", "not sold"]
  expect ["Lunch", "Takeout"].map(edition => page_of(tab, edition)) == before
  show(tab, "Dinner")
  expect printed(tab, "size")[..2] == ["BOWL", "HALF"]
  expect [roasted_tomato, clam_chowder, french_onion].map(id => prices(tab, id))
    == ["8.00", "10.50", "11.00"]
  expect entry(tab, three_course_supper).has("Roasted Tomato") and has_no_flags(tab)
}

test "a size may have own prices and no usual one, and its flags name their editions" {
  tab = open_tab("/")
  edit_by_edition(tab, "Chocolate Pot")
  tab.type("Price 1", "")
  tab.type("Lunch price 1", "6")
  expect prices_by_edition(tab, chocolate_pot) == ["6.00", "", ""]
    and entry(tab, chocolate_pot)[0] == "Chocolate Pot"
  expect outcomes(tab) == ["6.00 own", "no price", "no price"]
  expect flags(tab, chocolate_pot) == ["It has no price in the dinner and takeout editions."]
  expect dotted(tab) == ["Dinner", "Takeout"]
  tab.type("Dinner price 1", "7..5")
  expect flags(tab, chocolate_pot) == [
    "“7..5” doesn’t look like a price in the dinner edition.",
    "It has no price in the takeout edition.",
  ]
  expect tab.is_visible("1 flag")
}

test "two rows for one size only clash in an edition that prints both" {
  tab = open_tab("/")
  edit_by_edition(tab, "Cortado")
  tab.click("Add a size")
  tab.type("Size 2", "Small")
  tab.type("Price 2", "4.50")
  for label in ["Size 2 at lunch", "Size 2 at takeout"] { tab.click(label) }
  expect flags(tab, cortado) == ["It has two prices for the same size in the dinner edition."]
  expect dotted(tab) == ["Dinner"]
  tab.click("Size 1 at dinner")
  expect flags(tab, cortado) == [] and prices_by_edition(tab, cortado) == ["4.00", "4.50", "4.00"]
}

test "a set meal has own prices and size ticks too" {
  tab = open_tab("/")
  edit_by_edition(tab, "The Mill Street Lunch")
  tab.type("Takeout price 1", "15")
  expect prices_by_edition(tab, mill_street_lunch) == ["14.00", "", "15.00"]
  tab.click("Size 1 at takeout")
  expect not printed(tab, "course").has("SET MEALS") and flags(tab, mill_street_lunch) == []
  tab.click("Size 1 at takeout")
  expect prices(tab, mill_street_lunch) == "15.00"
    and outcomes(tab) == ["14.00", "not sold", "15.00 own"]
  tab.click("Grilled Cheese at lunch")
  expect outcomes(tab) == ["not sold", "not sold", "15.00 own"]
}

test "by the keys, the fields for each edition are out of the way until they're asked for" {
  tab = open_tab("/")
  tab.click("Add a dish to Soups")
  tab.type("Name", "Borscht")
  tab.type("Price 1", "4")
  for next in ["Remove size 1", "Size 2", "Price 2", "Remove size 2", "Add a size", "By edition"] {
    tab.press("tab")
    expect tab.is_focused(next)
  }

  tab.press("enter")
  expect tab.is_focused("Size 1 at lunch")
  for key in ["tab", "5", "tab", "space", "tab", "tab", "tab", "6", "enter"] { tab.press(key) }
  expect tab.is_focused("Edit Borscht")
    and prices_by_edition(tab, first_added) == ["5.00", "", "6.00"]

  // They're open from the start once the dish needs them.
  tab.click("Edit Borscht")
  expect tab.value("Takeout price 1") == "6"
}

test "a phone has room for each edition's fields" {
  tab = open_tab("/")
  tab.resize(360, 740)
  edit_by_edition(tab, "Roasted Tomato")
  tab.type("Takeout price 2", "ask your server!")
  expect not tab.overflows_horizontally(css(".editor .panel"))
  expect tab.bounding_boxes(css(".editions input")).all(box => box.width > 75.0)
}

test "on a phone, a markup's words stay on one line, inside their column" {
  set_time_limit(120s)
  tab = open_tab("/")
  tab.resize(360, 740)
  show(tab, "Design")
  percent = each("10", "100")
  tab.type("Markup, in %", percent)
  show(tab, "Dishes")
  tab.click("Edit Grilled Cheese")
  for _ in 0..2 {
    expect tab.texts(css(".outcome .markup")) == ["incl. {percent}%"]
    words = tab.bounding_box(css(".outcome .markup"))
    column = tab.bounding_box(css(".edition:first-child"))
    expect words.height < 20.0 and words.x + words.width <= column.x + column.width
    tab.click("By edition")
  }
}

test "a dish with all its sizes unticked counts as unticked, until one is ticked again" {
  tab = open_tab("/")
  show(tab, "Takeout")
  for soup in ["Roasted Tomato", "Red Lentil"] {
    edit_by_edition(tab, soup)
    for label in ["Size 1 at takeout", "Size 2 at takeout"] { tab.click(label) }
  }

  expect printed(tab, "course").all(name => name != "SOUPS" and name != "SET MEALS")
  expect entry(tab, sourdough_note) == [] and legend_codes(tab) == ["V", "GF", "N"]
  expect flags(tab, mill_street_lunch) == [
    "Roasted Tomato isn’t in the takeout edition.",
    "Red Lentil isn’t in the takeout edition.",
    "It’s left out of the takeout edition.",
  ]
  expect dotted(tab) == ["Takeout"]
  expect tab.texts(css("#block-{red_lentil} .line [aria-pressed=true]")) == ["L"]

  // Its other ticks can be changed meanwhile, which mustn't take this one off for good.
  tab.click("Red Lentil at dinner")
  tab.click("Size 2 at takeout")
  expect tab.texts(css("#block-{red_lentil} .line [aria-pressed=true]")) == ["L", "D", "T"]
  expect printed(tab, "course")[0] == "SOUPS" and printed(tab, "size")[..2] == ["BOWL", "HALF"]
  expect entry(tab, mill_street_lunch)[3..] == ["Red Lentil", "VG", "with", "Grilled Cheese", "V"]
  expect flags(tab, mill_street_lunch) == ["Roasted Tomato isn’t in the takeout edition."]
}

test "the list says which dishes have own prices or unticked sizes" {
  tab = open_tab("/")
  expect tab.count(css(".differs")) == 0
  edit_by_edition(tab, "Roasted Tomato")
  for (field, text) in [
    ("Lunch price 1", "4"), ("Dinner price 2", "9"), ("Takeout price 2", " "), ("Price 1", ""),
  ] {
    tab.type(field, text)
  }

  for label in ["Size 1 at dinner", "Size 1 at takeout", "Size 2 at takeout", "Done"] {
    tab.click(label)
  }

  expect tab.texts(css("#block-{roasted_tomato} small span")) == [
    "Bowl 8.00",
    "VG",
    "Own prices for lunch and dinner",
    "Fewer sizes for dinner",
    "No sizes for takeout",
  ]
  expect tab.count(css(".differs")) == 3
}
