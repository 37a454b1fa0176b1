import test_tabs { BrowserTab, css, open_tab }
import ../reading { entry, has_no_flags, printed }
import ../sample_ids { roasted_tomato, sandwiches_course, todays_catch }
import ../steps { show, use_large_print }

with test_tabs

test "an edition on small paper runs over pages, and loses no dish" {
  tab = open_tab("/")
  on_one_page = printed(tab, "name")
  show(tab, "Design")
  tab.type("Paper", "A5")
  tab.click("1 column")
  tab.type("Type size", "Medium")
  expect tab.texts(css(".preview .summary")) == ["15 dishes · A5 · type at 100%"]
  on_first_page = printed(tab, "name")
  tab.click("Next page")
  expect tab.is_visible("Page 2 of 2") and printed(tab, "title") == []
  expect on_first_page + printed(tab, "name") == on_one_page and tab.is_disabled("Next page")
  tab.click("Previous page")
  expect printed(tab, "name") == on_first_page
  tab.click("Next page")

  // The preview turns to the page of the dish that's being edited.
  show(tab, "Dishes")
  tab.click("Edit French Onion")
  expect tab.is_visible("Page 1 of 2")
}

test "each edition has its own paper and hours" {
  tab = open_tab("/")
  show(tab, "Design")
  tab.type("Paper", "A4")
  tab.type("Hours", "at noon")
  expect printed(tab, "tagline")[1] == "at noon"
  tab.click("Set up takeout")
  expect tab.value("Hours") == "all day" and printed(tab, "tagline")[1] == "all day"
  expect tab.texts(css(".preview .summary"))[0].starts_with("13 dishes · US Letter, wide")
}

test "the name, the typeface and the prices' style are the same in every edition" {
  tab = open_tab("/")
  tab.click(css(".preview [data-role=title]"))
  expect tab.is_focused("Café’s name")
  tab.type("Café’s name", "Chez Ada")
  tab.click("Typewriter")
  tab.type("Prices", "8,00 € and 4,50 €")
  show(tab, "Dinner")
  expect printed(tab, "title") == ["Chez Ada"]
  expect tab.attribute(css(".preview [data-role=title]"), "data-face") == "mono_bold"
  expect printed(tab, "price")[..3] == ["5,00 €", "8,00 €", "6,50 €"]
    and entry(tab, todays_catch).has("MP")
}

test "a dish that's too tall for any column is flagged, and not split" {
  tab = open_tab("/")
  tab.click("Edit Latte")
  tab.paste("Description", "frothy ".repeat(80))
  use_large_print(tab, "A5")
  tab.click(css(".preview .count"))

  // At this size, the heading Sandwiches is too wide, and has a flag of its own.
  expect tab.texts(css(".finding strong")) == ["Latte", "Sandwiches"]
  expect tab.texts(css(".finding span"))[0].starts_with("It’s too tall")
}

fn with_long_tomato(sentences: Size) -> BrowserTab {
  tab = open_tab("/")
  use_large_print(tab, "A5")
  tab.click("2 columns")
  show(tab, "Dishes")

  // "Sandwiches" would be flagged as too wide.
  tab.type(css("#course-{sandwiches_course}"), "Rolls")
  tab.click("Edit Roasted Tomato")
  tab.type("Description", "")
  tab.paste(
    "Description",
    List.filled(sentences, "Slow roasted plum tomatoes with basil oil.").join(" "),
  )
  tab
}

test "a dish that's too tall for the first page goes to the second, and isn't flagged" {
  tab = with_long_tomato(6)
  expect tab.texts(css(".pager span"))[0].starts_with("Page 2 of")
  expect printed(tab, "size")[..2] == ["CUP", "BOWL"]
  expect entry(tab, roasted_tomato).join(" ").split_text("basil oil.").list().size == 7
  expect has_no_flags(tab)
  dish = tab.bounding_box(css(".preview [data-block='{roasted_tomato}']"))
  expect dish.y + dish.height < tab.bounding_box(css(".preview .foot")).y
}

test "a dish that's too tall for every page is still flagged" {
  tab = with_long_tomato(20)
  tab.click("1 flag")
  expect tab.texts(css(".finding strong")) == ["Roasted Tomato"]
}

test "a first page that's left with only its title isn't taken for an empty edition" {
  tab = with_long_tomato(6)
  for label in ["Remove All come with our own sourdough", "Done", "Previous page"] {
    tab.click(label)
  }

  expect printed(tab, "name") == [] and printed(tab, "edition") == ["LUNCH"]
  expect tab.count(css(".nothing")) == 0
}
