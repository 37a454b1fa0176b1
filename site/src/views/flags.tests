import test_tabs { css, open_tab }
import ../older_saves { without_kinds }
import ../reading {
  dotted, entry, every_page, flags, has_no_flags, legend_codes, listed_flags, page_of, printed,
}
import ../sample_ids { latte, mill_street_lunch, three_course_supper }
import ../steps { choose_file, reload_with, show }

with test_tabs

const left_out_by_day = "It’s left out of the lunch and takeout editions."

test "removing a dish flags every set meal that includes it, until it's put back" {
  tab = open_tab("/")
  expect has_no_flags(tab)
  tab.click("Remove Roasted Tomato")
  expect tab.is_visible(
    "Removed Roasted Tomato. That flags The Mill Street Lunch and Three-Course Supper."
  )
  expect flags(tab, mill_street_lunch) == ["Roasted Tomato is off the menu."]
    and flags(tab, three_course_supper) == flags(tab, mill_street_lunch)
  expect tab.attribute(css(".preview .flagged"), "data-block") == "{mill_street_lunch}"
  expect entry(tab, mill_street_lunch)[3..] == ["Red Lentil", "VG", "with", "Grilled Cheese", "V"]
  tab.click(css("#block-{three_course_supper} .flag button"))
  expect has_no_flags(tab)
}

test "removing a course flags the set meals that include its dishes" {
  tab = open_tab("/")
  for label in ["More for Soups", "Remove course"] { tab.click(label) }
  expect flags(tab, mill_street_lunch)
    == ["Roasted Tomato is off the menu.", "Red Lentil is off the menu.", left_out_by_day]
  expect flags(tab, three_course_supper) == ["Roasted Tomato is off the menu."]
    and tab.is_visible("3 flags")
}

test "a dish that's unticked flags its set meal in that edition alone" {
  tab = open_tab("/")
  tab.click("Grilled Cheese at takeout")
  expect flags(tab, mill_street_lunch)
    == ["Grilled Cheese isn’t in the takeout edition.", "It’s left out of the takeout edition."]
  expect flags(tab, three_course_supper) == [] and listed_flags(tab) == []
  expect dotted(tab) == ["Takeout"]
  show(tab, "Takeout")
  tab.click("2 flags")
  tab.click(css(".finding:last-of-type"))
  expect tab.value("Name") == "The Mill Street Lunch" and tab.is_focused("Name")
}

test "a flag outlasts the dish's deletion, and goes when the set meal drops that dish" {
  tab = open_tab("/")
  tab.click("Remove Grilled Cheese")
  show(tab, "Shelf")
  tab.click("Delete Grilled Cheese")
  show(tab, "Dishes")
  expect flags(tab, mill_street_lunch) == ["A deleted dish is off the menu.", left_out_by_day]
  tab.click("Edit The Mill Street Lunch")
  tab.press_in("Part 2", "backspace")
  expect flags(tab, mill_street_lunch) == []
}

test "a currency sign by itself is flagged, and a pasted price is printed in the menu's style" {
  tab = open_tab("/")
  tab.click("Edit Latte")
  tab.type("Price 1", "$")
  tab.type("Price 2", "4,5\u{a0}€")
  expect (flags(tab, latte), entry(tab, latte)[2]) == (["“$” doesn’t look like a price."], "4.50")
}

test "slips in a dish's prices are flagged, and nothing that was typed is lost" {
  tab = open_tab("/")
  tab.click("Edit Latte")
  tab.type("Size 2", "small")
  tab.type("Price 2", "5..0")
  expect flags(tab, latte)
    == ["It has two prices for the same size.", "“5..0” doesn’t look like a price."]
  expect entry(tab, latte)[1] == "4.25 / 5..0" and tab.is_visible("2 flags")
  for field in ["Name", "Price 1", "Price 2"] { tab.type(field, "") }
  expect flags(tab, latte) == ["It has no name.", "It has no price."]
}

test "a set meal is left out while a whole part of it is gone, and says so" {
  tab = open_tab("/")
  before = every_page(tab)
  tab.click("Remove Grilled Cheese")
  expect page_of(tab, "Dinner") == before[1]
  for edition in ["Takeout", "Lunch"] {
    show(tab, edition)
    expect entry(tab, mill_street_lunch) == [] and not printed(tab, "course").has("SET MEALS")
    expect tab.is_visible("2 flags")
  }

  expect flags(tab, mill_street_lunch) == ["Grilled Cheese is off the menu.", left_out_by_day]
  expect dotted(tab) == ["Lunch", "Takeout"]
  expect tab.texts(css("#block-{mill_street_lunch} [aria-pressed=true]")) == ["L", "T"]
  tab.click("Print")
  expect tab.is_visible("Print with 2 flags?")
  tab.click("Cancel")
  tab.click("Put it back")
  expect every_page(tab) == before
  expect has_no_flags(tab)
}

test "a set meal that's left out takes its heading and its marks with it" {
  tab = open_tab("/")
  show(tab, "Dinner")
  for label in ["Clam Chowder at dinner", "Edit Three-Course Supper", "Contains shellfish"] {
    tab.click(label)
  }

  expect legend_codes(tab) == ["V", "VG", "GF", "N", "SH"]
  tab.click("Pear & Almond Tart at dinner")
  expect entry(tab, three_course_supper) == [] and not printed(tab, "course").has("SET MEALS")
  expect legend_codes(tab) == ["V", "VG", "GF", "N"]
  expect flags(tab, three_course_supper)
    == ["Pear & Almond Tart isn’t in the dinner edition.", "It’s left out of the dinner edition."]
  expect dotted(tab) == ["Dinner"]
}

test "a set meal still prints while each part has a dish left" {
  tab = open_tab("/")
  tab.click("Remove Roasted Tomato")
  for (edition, meal, first) in [
    ("Lunch", mill_street_lunch, "Red Lentil"),
    ("Dinner", three_course_supper, "Little Gem Caesar"),
    ("Takeout", mill_street_lunch, "Red Lentil"),
  ] {
    show(tab, edition)
    expect entry(tab, meal)[3] == first and flags(tab, meal) == ["Roasted Tomato is off the menu."]
  }
}

test "a set meal's flag can name all three editions" {
  tab = open_tab("/")
  for label in ["The Mill Street Lunch at dinner", "Remove Grilled Cheese"] { tab.click(label) }
  expect flags(tab, mill_street_lunch).last()
    == "It’s left out of the lunch, dinner and takeout editions."
}

type Source = clicks | older_file | older_storage

test "a set meal's promise is flagged for a dish that lacks it, and a warning isn't" {
  tab = open_tab("/")
  match each(Source.clicks, :older_file, :older_storage) {
    :clicks => for label in ["Edit The Mill Street Lunch", "Vegan", "Contains nuts"] {
      tab.click(label)
    }
    :older_file => choose_file(tab, without_kinds)
    :older_storage => reload_with(tab, without_kinds)
  }

  expect entry(tab, mill_street_lunch)[..3] == ["The Mill Street Lunch", "VG", "N"]
  expect flags(tab, mill_street_lunch) == ["Grilled Cheese isn’t marked Vegan."]
  expect dotted(tab) == ["Lunch", "Takeout"] and tab.is_visible("1 flag")
  show(tab, "Marks")
  for label in ["Change Vegan", "Warning", "Save mark"] { tab.click(label) }
  expect dotted(tab) == []
  tab.reload()
  expect entry(tab, mill_street_lunch)[1] == "VG" and has_no_flags(tab)
}

test "a broken promise counts only where the set meal is printed with that dish" {
  tab = open_tab("/")
  for label in ["Edit The Mill Street Lunch", "Vegetarian", "Red Lentil at takeout"] {
    tab.click(label)
  }

  // Both soups are marked Vegan, which implies nothing.
  broken: List<Text> = [
    "Roasted Tomato isn’t marked Vegetarian.",
    "Red Lentil isn’t marked Vegetarian.",
  ]
  expect flags(tab, mill_street_lunch)[1..] == broken and tab.is_visible("2 flags")
  show(tab, "Takeout")
  tab.click("2 flags")
  expect tab.texts(css(".finding span")) == ["Red Lentil isn’t in the takeout edition.", broken[0]]
  tab.press("escape")
  tab.click("Remove Grilled Cheese")
  expect flags(tab, mill_street_lunch)[3..] == broken and tab.is_visible("3 flags")
}
