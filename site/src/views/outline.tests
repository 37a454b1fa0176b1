import test_tabs { css, open_blank_tab, open_tab }
import ../reading { printed }
import ../sample_ids {
  clam_chowder, cortado, first_added, grilled_cheese, house_red, sandwiches_course, smoked_trout,
  tarragon_chicken, unnamed_course,
}
import ../steps { show }

with test_tabs

test "unticking a dish takes it, its prices and its mark out of that edition alone" {
  tab = open_tab("/")
  expect printed(tab, "price")[..5] == ["5.00", "8.00", "6.50", "10.50", "11.00"]
  tab.click("Clam Chowder at lunch")
  expect tab.texts(css("#block-{clam_chowder} [aria-pressed=true]")) == ["D"]
  expect printed(tab, "name")[..3] == ["Roasted Tomato", "French Onion", "Red Lentil"]
  expect printed(tab, "price")[..3] == ["5.00", "8.00", "11.00"]
  expect printed(tab, "legend") == ["Vegetarian", "Vegan", "Gluten free", "Contains nuts"]
  show(tab, "Dinner")
  expect printed(tab, "name")[..3] == ["Roasted Tomato", "Clam Chowder", "French Onion"]
}

test "a course disappears with its last dish, and its note goes too" {
  tab = open_tab("/")
  for soup in ["Roasted Tomato", "Clam Chowder", "Red Lentil"] { tab.click("{soup} at lunch") }
  expect printed(tab, "size")[..2] == ["BOWL", "HALF"]
  expect printed(tab, "description")[0] == "All come with our own sourdough"
  tab.click("French Onion at lunch")
  expect printed(tab, "course")[0] == "SALADS"
  expect printed(tab, "description")[0].starts_with("Goat cheese")
}

test "a course that's unticked and ticked again keeps its dishes' own ticks" {
  tab = open_tab("/")
  show(tab, "Dinner")
  tab.click("Soups at dinner")
  expect printed(tab, "course")[0] == "SALADS" and tab.is_disabled("French Onion at dinner")
  expect tab.texts(css("#block-{clam_chowder} [aria-pressed=true]")) == ["L"]
  tab.click("Soups at dinner")
  expect printed(tab, "name")[2..4] == ["French Onion", "Beet & Walnut"]
}

test "a dish that's dragged to another course keeps its own sizes there" {
  tab = open_tab("/")
  tab.resize(1400, 1000)
  tab.drag("Move Beet & Walnut", "Move Red Lentil")
  expect printed(tab, "size")[..6] == ["CUP", "BOWL", "HALF", "WHOLE", "CUP", "BOWL"]
  expect printed(tab, "name")[2..6]
    == ["French Onion", "Beet & Walnut", "Red Lentil", "Little Gem Caesar"]
}

test "a move by the keys happens at the drop, and Escape calls it off" {
  tab = open_tab("/")
  tab.focus("Move Roasted Tomato")
  for key in ["space", "down", "escape"] { tab.press(key) }
  expect tab.is_disabled("Undo")
  for key in ["space", "down", "space"] { tab.press(key) }
  expect printed(tab, "name")[..3] == ["Clam Chowder", "Roasted Tomato", "French Onion"]
}

test "a new course is printed once it has a dish, and can be moved" {
  tab = open_tab("/")
  tab.click("Add a course")
  expect tab.is_focused(css("#course-{first_added}"))
  tab.type(css("#course-{first_added}"), "Sides")
  expect printed(tab, "course").last() == "DRINKS"
  tab.click("Add a dish to Sides")
  tab.type("Name", "Fries")
  expect printed(tab, "course").last() == "SIDES"

  // The first move only passes the takeout note.
  for label in ["More for Sides", "Move up", "More for Sides", "Move up"] { tab.click(label) }
  expect printed(tab, "course").reversed()[..3] == ["DRINKS", "SIDES", "SWEETS"]
  for label in ["More for Soups", "Move down"] { tab.click(label) }
  expect printed(tab, "course")[..3] == ["SALADS", "SOUPS", "SANDWICHES"]
}

test "after a row is removed by the keys, the focus stays nearby" {
  tab = open_tab("/")
  for (title, next) in [
    ("Latte", "#edit-{cortado}"),
    ("House White", "#edit-{house_red}"),
    ("Order ahead", "#course-{unnamed_course}"),
  ] {
    tab.press_in("Remove {title}", "enter")
    expect not tab.is_visible("Edit {title}") and tab.is_focused(css(next))
  }
}

test "the focus stays nearby when Escape drops an empty row" {
  tab = open_tab("/")
  tab.click("Add a dish to Soups")
  tab.press("escape")
  expect tab.is_focused("Edit Red Lentil")
}

test "in whatever order rows go, open or not, the focus is on a neighbor, or the course's name" {
  is_open = each(false, true)
  tab = open_tab("/")
  var rows: List<Int> = [grilled_cheese, tarragon_chicken, smoked_trout]
  while not rows.is_empty() {
    at = each(0..rows.size)
    id = rows.remove(at)
    if is_open { tab.press_in(css("#edit-{id}"), "enter") }
    tab.press_in(css("#block-{id} .line > [aria-label^=Remove]"), "space")
    next = if rows.is_empty() {
      "#course-{sandwiches_course}"
    } else {
      "#edit-{rows[min(at, rows.size - 1)]}"
    }

    expect tab.is_focused(css(next))
  }
}

test "a tap that removes a course's last row doesn't bring up the keyboard" {
  tab = open_blank_tab()
  tab.add_touch_screen()
  tab.visit("/")
  tab.tap("Remove Order ahead")
  expect not tab.is_visible("Edit Order ahead")
    and not tab.is_focused(css("#course-{unnamed_course}"))
}
