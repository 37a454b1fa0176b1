import test_tabs { BrowserTab, css, open_tab }
import ../reading { all_flags, dotted, flags, has_no_flags, parts, prices, printed, saved_text }
import ../sample_ids {
  first_added, house_red, mill_street_lunch, red_lentil, roasted_tomato, three_course_supper,
}
import ../steps { choose_file, edit_by_edition, pick, show }

with test_tabs

fn options(tab: BrowserTab, dish: Str, part: Int = 1) -> List<Text> {
  tab.texts(css("select[aria-label='Size of {dish} in part {part}'] option"))
}

fn choose(tab: BrowserTab, dish: Str, size: Str, part: Int = 1) {
  tab.type("Size of {dish} in part {part}", size)
}

fn take_out_first(tab: BrowserTab, part: Int) {
  tab.click(css("fieldset > div:nth-of-type({part}) .chip:first-child [aria-label^=Remove]"))
}

fn with_cups() -> BrowserTab {
  tab = open_tab("/")
  tab.click("Edit The Mill Street Lunch")
  for soup in ["Roasted Tomato", "Red Lentil"] { choose(tab, soup, "Cup") }
  tab
}

const in_cups = "Roasted Tomato (Cup) VG or Red Lentil (Cup) VG with Grilled Cheese V"

test "a chosen size prints in its own set meal, and changes no price" {
  tab = with_cups()
  expect options(tab, "Roasted Tomato") == ["Any size", "Cup", "Bowl"]
  expect tab.texts(css("form .size span")) == ["Roasted Tomato", "Red Lentil"]
  for edition in ["Lunch", "Takeout"] {
    show(tab, edition)
    expect parts(tab, mill_street_lunch) == in_cups and prices(tab, mill_street_lunch) == "14.00"
    expect prices(tab, roasted_tomato) == "5.00, 8.00"
  }

  show(tab, "Dinner")
  expect parts(tab, three_course_supper).starts_with("Roasted Tomato VG or Little Gem Caesar with ")
  expect has_no_flags(tab)
}

test "each choice of a size is one step of Undo" {
  tab = open_tab("/")
  show(tab, "Dinner")
  tab.click("Edit Three-Course Supper")
  choose(tab, "Roasted Tomato", "Bowl")
  choose(tab, "Little Gem Caesar", "Half")
  expect parts(tab, three_course_supper)
    .starts_with("Roasted Tomato (Bowl) VG or Little Gem Caesar (Half) with ")
  choose(tab, "Little Gem Caesar", "Any size")
  expect parts(tab, three_course_supper)
    .starts_with("Roasted Tomato (Bowl) VG or Little Gem Caesar with ")
  tab.click("Undo")
  expect parts(tab, three_course_supper)
    .starts_with("Roasted Tomato (Bowl) VG or Little Gem Caesar (Half) with ")
  expect tab.value("Size of Little Gem Caesar in part 1") == "Half"
}

fn with_coffees() -> BrowserTab {
  tab = with_cups()
  for (part, size) in [(3, "Small"), (4, "Large")] {
    pick(tab, "Part {part}", "Filter Coffee")
    choose(tab, "Filter Coffee", size, part: part)
  }

  tab
}

test "a size belongs to its dish in its part, and is forgotten when the dish is taken out" {
  tab = with_coffees()
  three_parts = "{in_cups} with Filter Coffee (Small)"
  expect parts(tab, mill_street_lunch) == "{three_parts} with Filter Coffee (Large)"
  pick(tab, "Part 4", "Latte")
  expect parts(tab, mill_street_lunch) == "{three_parts} with Filter Coffee (Large) or Latte"
  take_out_first(tab, 4)
  pick(tab, "Part 4", "Filter Coffee")
  expect parts(tab, mill_street_lunch) == "{three_parts} with Latte or Filter Coffee"
}

test "sizes stay with their dishes when another dish or an earlier part goes" {
  tab = with_coffees()
  take_out_first(tab, 1)
  tab.press_in("Part 2", "backspace")
  tab.click("Done")
  expect parts(tab, mill_street_lunch)
    == "Red Lentil (Cup) VG with Filter Coffee (Small) with Filter Coffee (Large)"
  tab.click("Edit The Mill Street Lunch")
  expect tab.value("Size of Filter Coffee in part 2") == "Small"
}

test "a set meal follows a size that's retyped, even by way of another size's name" {
  tab = with_cups()
  tab.click("Edit Roasted Tomato")
  tab.press_in("Size 1", "end")
  for _ in 0..3 { tab.press("backspace") }
  expect parts(tab, mill_street_lunch).starts_with("Roasted Tomato VG or")
  name = each("Mug", "Bowlette")
  for letter in name.chars { tab.press("{letter}") }
  expect parts(tab, mill_street_lunch)
    == "Roasted Tomato ({name}) VG or Red Lentil (Cup) VG with Grilled Cheese V"
  expect has_no_flags(tab)
}

test "a dish that's put back has its size again" {
  tab = with_cups()
  tab.click(css("#block-{red_lentil} [aria-label='Remove Red Lentil']"))
  expect parts(tab, mill_street_lunch) == "Roasted Tomato (Cup) VG with Grilled Cheese V"
  expect flags(tab, mill_street_lunch) == ["Red Lentil is off the menu."]
  expect tab.value("Size of Red Lentil in part 1") == "Cup"
  tab.click("Put it back")
  expect parts(tab, mill_street_lunch) == in_cups and has_no_flags(tab)
}

test "sizes outlast the shelf, a reload, a file and Duplicate" {
  set_time_limit(120s)
  tab = with_cups()
  for label in ["Remove The Mill Street Lunch", "Put back"] { tab.click(label) }
  expect parts(tab, mill_street_lunch) == in_cups
  tab.reload()
  expect parts(tab, mill_street_lunch) == in_cups
  tab.click("Save to a file")
  other = open_tab("/", browser: "phone")
  choose_file(other, tab.downloads()[0].body)
  expect parts(other, mill_street_lunch) == in_cups

  for label in ["Edit The Mill Street Lunch", "Duplicate"] { tab.click(label) }
  expect parts(tab, first_added) == in_cups
  choose(tab, "Red Lentil", "Bowl")
  expect parts(tab, first_added) == in_cups.replace("Lentil (Cup)", "Lentil (Bowl)")
  expect parts(tab, mill_street_lunch) == in_cups
}

test "a size doesn't print where it's unticked, and the set meal is flagged just there" {
  tab = with_cups()
  edit_by_edition(tab, "Roasted Tomato")
  for label in ["Size 2 at lunch", "Size 1 at dinner"] { tab.click(label) }
  expect has_no_flags(tab)
  tab.click("Size 1 at takeout")
  expect flags(tab, mill_street_lunch)
    == ["Roasted Tomato doesn’t come in “Cup” in the takeout edition."]
  expect dotted(tab) == ["Takeout"] and parts(tab, mill_street_lunch) == in_cups
  show(tab, "Takeout")
  expect parts(tab, mill_street_lunch) == "Red Lentil (Cup) VG with Grilled Cheese V"
    and tab.is_visible("1 flag")
  tab.click("Size 2 at takeout")
  expect flags(tab, mill_street_lunch) == ["Roasted Tomato isn’t in the takeout edition."]
  tab.click("Size 1 at takeout")
  expect parts(tab, mill_street_lunch) == in_cups and has_no_flags(tab)
}

test "a set meal is left out where the only dish of a part isn't sold in its chosen size" {
  set_time_limit(120s)
  tab = open_tab("/")
  show(tab, "Dinner")
  tab.click("Edit Three-Course Supper")
  pick(tab, "Part 4", "House Red")
  choose(tab, "House Red", "Glass", part: 4)
  edit_by_edition(tab, "House Red")
  tab.click("Size 1 at dinner")
  expect parts(tab, three_course_supper) == "" and not printed(tab, "course").has("SET MEALS")
  expect prices(tab, house_red) == "34.00"
  expect flags(tab, three_course_supper) == [
    "House Red doesn’t come in “Glass” in the dinner edition.",
    "It’s left out of the dinner edition.",
  ]
  tab.click("Size 1 at dinner")
  expect parts(tab, three_course_supper).ends_with("with House Red (Glass)") and has_no_flags(tab)
  tab.click("Remove size 1")
  expect parts(tab, three_course_supper).ends_with("with House Red")
  expect flags(tab, three_course_supper) == ["The size chosen for House Red was removed."]
}

test "a dish isn't offered where its chosen size is unticked, and breaks no promise there" {
  set_time_limit(120s)
  tab = open_tab("/")
  tab.click("Edit The Mill Street Lunch")
  choose(tab, "Roasted Tomato", "Cup")
  edit_by_edition(tab, "Roasted Tomato")
  tab.click("Size 1 at lunch")
  expect parts(tab, mill_street_lunch) == "Red Lentil VG with Grilled Cheese V"
  show(tab, "Takeout")
  expect parts(tab, mill_street_lunch)
    == "Roasted Tomato (Cup) VG or Red Lentil VG with Grilled Cheese V"
  expect flags(tab, mill_street_lunch)
    == ["Roasted Tomato doesn’t come in “Cup” in the lunch edition."]
  for label in ["Size 1 at takeout", "Edit The Mill Street Lunch", "Vegetarian"] {
    tab.click(label)
  }

  expect flags(tab, mill_street_lunch) == [
    "Roasted Tomato doesn’t come in “Cup” in the lunch and takeout editions.",
    "Red Lentil isn’t marked Vegetarian.",
  ]
}

test "a chosen size needs no price, and one that's unticked isn't offered even with no name" {
  set_time_limit(120s)
  tab = open_tab("/")
  tab.click("Edit The Mill Street Lunch")
  choose(tab, "Roasted Tomato", "Cup")
  edit_by_edition(tab, "Roasted Tomato")
  tab.type("Price 1", "")
  (in_a_cup, just_lentil) = (
    "Roasted Tomato (Cup) VG or Red Lentil VG with Grilled Cheese V",
    "Red Lentil VG with Grilled Cheese V",
  )
  expect prices(tab, roasted_tomato) == "8.00"
    and parts(tab, mill_street_lunch) == in_a_cup
    and has_no_flags(tab)
  tab.click("Size 1 at lunch")
  expect parts(tab, mill_street_lunch) == just_lentil
  show(tab, "Takeout")
  expect parts(tab, mill_street_lunch) == in_a_cup
  tab.type("Size 1", "")
  expect parts(tab, mill_street_lunch) == "Roasted Tomato VG or Red Lentil VG with Grilled Cheese V"
  show(tab, "Lunch")
  expect parts(tab, mill_street_lunch) == just_lentil
  expect all_flags(tab) == ["The size chosen for Roasted Tomato has no name."]
}

test "a dish that's in two parts is still offered in the one whose size is sold" {
  set_time_limit(120s)
  tab = open_tab("/")
  tab.click("Edit The Mill Street Lunch")
  choose(tab, "Roasted Tomato", "Cup")
  pick(tab, "Part 3", "Roasted Tomato")
  choose(tab, "Roasted Tomato", "Bowl", part: 3)
  edit_by_edition(tab, "Roasted Tomato")
  tab.click("Size 1 at lunch")
  expect parts(tab, mill_street_lunch)
    == "Red Lentil VG with Grilled Cheese V with Roasted Tomato (Bowl) VG"
  expect all_flags(tab) == ["Roasted Tomato doesn’t come in “Cup” in the lunch edition."]
  expect dotted(tab) == ["Lunch"]
}

test "a size that's removed is flagged, and no other takes its place until one is chosen" {
  tab = with_cups()
  for label in ["Edit Roasted Tomato", "Remove size 1", "Undo"] { tab.click(label) }
  expect parts(tab, mill_street_lunch) == in_cups and has_no_flags(tab)
  for label in ["Redo", "Add a size"] { tab.click(label) }
  tab.type("Size 2", "Mug")
  expect parts(tab, mill_street_lunch) == in_cups.replace("Tomato (Cup)", "Tomato")
  expect flags(tab, mill_street_lunch) == ["The size chosen for Roasted Tomato was removed."]
  expect dotted(tab) == ["Lunch", "Takeout"]
  tab.click("Edit The Mill Street Lunch")
  expect options(tab, "Roasted Tomato") == ["Removed size", "Any size", "Bowl", "Mug"]
  choose(tab, "Roasted Tomato", "Bowl")
  expect parts(tab, mill_street_lunch).starts_with("Roasted Tomato (Bowl) VG") and has_no_flags(tab)
  expect tab.value("Size of Roasted Tomato in part 1") == "Bowl"
}

test "a size that's left with no name is flagged, until any size is chosen" {
  tab = with_cups()
  pick(tab, "Part 3", "Cortado")
  choose(tab, "Cortado", "Small", part: 3)
  tab.click("Edit Cortado")
  tab.type("Size 1", " ")
  expect parts(tab, mill_street_lunch) == "{in_cups} with Cortado"
  expect flags(tab, mill_street_lunch) == ["The size chosen for Cortado has no name."]
  tab.click("Edit The Mill Street Lunch")
  expect options(tab, "Cortado", part: 3) == ["Unnamed size", "Any size"]
  choose(tab, "Cortado", "Any size", part: 3)
  expect tab.is_focused("Size of Cortado in part 3") and has_no_flags(tab)
  for label in ["Done", "Edit The Mill Street Lunch"] { tab.click(label) }
  expect options(tab, "Cortado", part: 3) == []
}

test "a size that another tab has just moved is still the one that's chosen" {
  tab = with_cups()
  saved = saved_text(tab) else panic("nothing was saved")
  swapped = saved.replace("Cup", "Was cup").replace("Bowl", "Cup").replace("Was cup", "Bowl")
  tab.store(:unsent, "menu", swapped, is_heard: false)
  choose(tab, "Red Lentil", "Bowl")
  expect parts(tab, mill_street_lunch).contains("Red Lentil (Bowl)")
}

test "on a phone, a size is beside its dish's name, and can be chosen by the keys" {
  set_time_limit(120s)
  tab = open_tab("/")
  tab.resize(360, 740)
  tab.click("Edit Roasted Tomato")
  tab.type("Name", "Tomato".repeat(12))
  tab.type("Size 2", "W".repeat(16))
  tab.click("Edit The Mill Street Lunch")
  expect not tab.overflows_horizontally(css(".editor .panel"))
  (name, field) = (css(".size:last-child span"), "Size of Red Lentil in part 1")
  expect tab.bounding_box(name).x + tab.bounding_box(name).width <= tab.bounding_box(field).x
  tab.focus("Part 1")
  for key in ["tab", "tab", "down", "down"] { tab.press(key) }
  expect tab.is_focused(field)
  tab.click("See the menu")
  expect parts(tab, mill_street_lunch).contains("Red Lentil (Bowl)")
}
