import test_tabs { BrowserTab, css, open_tab }
import ../reading { dotted, has_no_flags, listed_flags, prices, printed }
import ../sample_ids {
  beet_and_walnut, grilled_cheese, mill_street_lunch, roasted_tomato, sandwiches_course,
}
import ../steps { show, use_large_print }

with test_tabs

fn rename(tab: BrowserTab, dish: Str, name: Str) {
  tab.click("Edit {dish}")
  tab.type("Name", "")
  tab.paste("Name", name)
}

// One block's lines of one kind, on whichever page it is.
fn lines(tab: BrowserTab, block: Int, kind: Str) -> List<Text> {
  show(tab, "Dishes")
  if tab.attribute(css("#edit-{block}"), "aria-expanded") != "true" {
    tab.click(css("#edit-{block}"))
  }

  tab.texts(css(".preview [data-block='{block}'] [data-role={kind}]"))
}

fn cut_flag(place: Str, word: Str) -> Text {
  "{place}: “{word}” is too wide for a column, so it’s cut. Try fewer columns or smaller type."
}

test "a long word in a name prints whole, or breaks after its hyphen" {
  set_time_limit(120s)
  tab = open_tab("/")
  name = each("Strawberry-Watermelon Salad", "Donaudampfschifffahrtssalat")
  rename(tab, "Beet & Walnut", name)
  for edition in ["Lunch", "Dinner", "Takeout"] {
    show(tab, edition)
    expect lines(tab, beet_and_walnut, "name").join("\n").replace("-\n", "-").replace("\n", " ")
      == name
    expect prices(tab, beet_and_walnut) == "8.00, 13.50" and has_no_flags(tab)
  }
}

test "a heading that's too wide for its column is flagged, and Print asks about it" {
  tab = open_tab("/")
  use_large_print(tab, "Half Letter")
  expect listed_flags(tab) == [cut_flag("Sandwiches", "Sandwiches")] and dotted(tab) == []
  tab.click("Print")
  expect tab.is_visible(cut_flag("Sandwiches", "Sandwiches"))
  for target in ["Cancel", "1 flag", css(".finding")] { tab.click(target) }
  expect tab.is_focused(css("#course-{sandwiches_course}"))
  show(tab, "Design")
  tab.click("1 column")
  expect lines(tab, grilled_cheese, "name") != [] and printed(tab, "course").has("SANDWICHES")
  expect has_no_flags(tab)
}

test "a name that's too wide for its column is flagged, and has no space put in it" {
  set_time_limit(120s)
  tab = open_tab("/")
  rename(tab, "Roasted Tomato", "Tomatencremesuppe")
  tab.click("Vegan")
  use_large_print(tab, "Half Letter")
  expect lines(tab, mill_street_lunch, "included")[0] == "Tomatencremesuppe"
  expect lines(tab, roasted_tomato, "name") == ["Tomatencremesup", "pe"]
  expect listed_flags(tab).has(cut_flag("Tomatencremesuppe", "Tomatencremesuppe"))
  expect tab.attribute(css(".preview .flagged"), "data-block") == "{roasted_tomato}"
}

test "a word that's wider than the page is flagged, and its flag leads to its field" {
  set_time_limit(120s)
  (field, place, word) = each(
    ("Café’s name", "Top of the page", "Kaffeehauskonditorei"),
    ("Footer", "Footer", "www.{"thelarchcafe".repeat(5)}.example"),
  )

  tab = open_tab("/")
  use_large_print(tab, "Half Letter")
  tab.click("1 column")
  tab.type(field, "")
  tab.paste(field, word)
  show(tab, "Shelf")
  expect listed_flags(tab)
    == ["{place}: “{word}” is too wide for the page, so it’s cut. Try wider paper or smaller type."]
  for target in ["1 flag", css(".finding")] { tab.click(target) }
  expect tab.is_focused(field)
}

test "a word in the legend that's wider than the page is flagged, and its flag leads to Marks" {
  set_time_limit(120s)
  tab = open_tab("/")
  use_large_print(tab, "Half Letter")
  tab.click("1 column")
  show(tab, "Marks")
  tab.click("Change Vegan")
  word = "W".repeat(40)
  tab.type("Meaning", word)
  tab.click("Save mark")
  show(tab, "Design")
  expect listed_flags(tab)
    == ["Legend: “{word}” is too wide for the page, so it’s cut. Try wider paper or smaller type."]
  expect dotted(tab) == [] and not tab.is_visible("Change Vegetarian")
  for target in ["1 flag", css(".finding")] { tab.click(target) }
  expect tab.is_visible("Change Vegetarian")
}
