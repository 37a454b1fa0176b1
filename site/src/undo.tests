// Undo by its button and by the keys, in the fields and out of them.
import random { Rng }
import test_tabs { BrowserTab, css, open_tab }
import ./reading {
  entry, every_page, flags, has_no_flags, prices, prices_by_edition, printed, saved_menu,
  saved_text,
}
import ./rules/menu { Edition, Menu }
import ./sample { sample_menu }
import ./sample_ids {
  clam_chowder, grilled_cheese, mill_street_lunch, roasted_tomato, salads_course, soups_course,
}
import ./steps { edit_by_edition, pick, show }

with test_tabs

test "a change can be undone and redone, and outlasts a reload" {
  tab = open_tab("/")
  expect tab.is_disabled("Undo")
  tab.click("Roasted Tomato at lunch")
  tab.press("ctrl+z")
  expect printed(tab, "name")[0] == "Roasted Tomato"
  tab.click("Redo")
  tab.reload()
  expect printed(tab, "name")[0] == "Clam Chowder"
}

test "typing in one field is one step, and typing in the next is another" {
  tab = open_tab("/")
  for typed in ["B", "Bro", "Broths"] { tab.type(css("#course-{soups_course}"), typed) }
  tab.type(css("#course-{salads_course}"), "Greens")
  tab.click("Undo")
  expect printed(tab, "course")[..2] == ["BROTHS", "SALADS"]
  tab.click("Undo")
  expect printed(tab, "course")[0] == "SOUPS" and tab.is_disabled("Undo")
}

test "two tabs keep each other's changes, and neither can undo the other's" {
  (first, second) = (open_tab("/"), open_tab("/"))
  first.click("Roasted Tomato at lunch")
  second.click("Clam Chowder at lunch")
  expect printed(first, "name")[0] == "French Onion" and first.is_disabled("Undo")
  expect printed(second, "name")[0] == "French Onion"
}

test "Undo doesn't erase a change from another tab that this one hasn't heard of yet" {
  tab = open_tab("/")
  tab.click("Roasted Tomato at lunch")
  tab.store(:unsent, "menu", `{"title": "Elsewhere", "courses": [], "next_id": 0}`, is_heard: false)
  tab.click("Undo")
  expect printed(tab, "title") == ["Elsewhere"]
}

test "a new dish that was undone until it's empty can be redone after its form has closed" {
  tab = open_tab("/")
  tab.click("Add a dish to Soups")
  tab.type("Name", "Borscht")
  tab.click("Undo")
  tab.click("Edit Latte")
  expect not tab.is_disabled("Redo")
  tab.click("Redo")
  expect printed(tab, "name").has("Borscht")
}

test "all that was undone can be redone, whatever is looked at in between" {
  undone = each(1..=4)
  tab = open_tab("/")
  for label in ["New", "Blank menu", "Add a dish to Mains"] { tab.click(label) }
  for (field, text) in [("Name", "Pie"), ("Price 1", "7")] { tab.type(field, text) }
  tab.click("Vegan")
  finished = saved_text(tab)
  for _ in 0..undone { tab.click("Undo") }
  for name in ["Dinner", "All three", "Marks", "Shelf", "Dishes", "Design"] { show(tab, name) }
  for chosen in ["2 columns", "Classic", "Claret"] { tab.click(chosen) }
  expect not tab.is_disabled("Redo")
  for _ in 0..undone { tab.click("Redo") }
  expect saved_text(tab) == finished
}

test "a dish that's added and closed while blank leaves a step that shows nothing" {
  tab = open_tab("/")
  for label in ["Latte at lunch", "Add a dish to Soups", "Done"] { tab.click(label) }
  before = every_page(tab)
  tab.click("Undo")
  expect every_page(tab) == before
  show(tab, "Lunch")
  expect not printed(tab, "name").has("Latte")
  tab.click("Undo")
  expect printed(tab, "name").has("Latte") and tab.is_disabled("Undo")
}

test "Undo takes back just the last 200 changes" {
  set_time_limit(300s)
  tab = open_tab("/")
  for _ in 0..201 { tab.click("Latte at lunch") }
  for _ in 0..200 { tab.click("Undo") }
  expect tab.is_disabled("Undo") and not printed(tab, "name").has("Latte")
}

test "a dish that's rubbed out is deleted as its form closes, and Undo brings it back whole" {
  tab = open_tab("/")
  tab.click("Edit Grilled Cheese")
  for field in ["Name", "Description", "Price 1"] { tab.type(field, "") }
  tab.click("Done")
  expect saved_menu(tab).shelf == []
  expect flags(tab, mill_street_lunch)
    == ["A deleted dish is off the menu.", "It’s left out of the lunch and takeout editions."]
  for _ in 0..3 { tab.click("Undo") }
  expect saved_menu(tab) == sample_menu() and has_no_flags(tab)
}

test "Ctrl+Z doesn't give a size the price of one that was removed" {
  tab = open_tab("/")
  edit_by_edition(tab, "Roasted Tomato")
  tab.type("Lunch price 1", "4")
  for label in ["Done", "Edit Roasted Tomato"] { tab.click(label) }
  for key in ["end", "backspace"] { tab.press_in("Lunch price 1", key) }
  for label in ["Remove size 1", "Price 1"] { tab.click(label) }
  tab.press("ctrl+z")
  expect prices_by_edition(tab, roasted_tomato) == ["5.00, 8.00", "5.00, 8.00", "5.00, 8.00"]
}

test "Ctrl+Z doesn't give an edition the hours of another" {
  tab = open_tab("/")
  show(tab, "Design")
  tab.click("Set up takeout")
  tab.type("Hours", "daily from 11 until 3")
  for label in ["Set up lunch", "Hours"] { tab.click(label) }
  tab.press("ctrl+z")
  expect printed(tab, "tagline")[1] == "daily from 11 until 3"
  tab.click("Set up takeout")
  expect printed(tab, "tagline")[1] == "all day"
}

test "Ctrl+Z takes back what has just been typed, and Redo's keys bring it back" {
  tab = open_tab("/")
  tab.click("Edit Grilled Cheese")
  for key in ["end", "x"] { tab.press_in("Name", key) }
  tab.press("ctrl+z")
  expect tab.value("Name") == "Grilled Cheese" and printed(tab, "name").has("Grilled Cheese")
  tab.press(each("ctrl+shift+z", "ctrl+y"))
  expect printed(tab, "name").has("Grilled Cheesex") and tab.is_focused(css("#block-name"))
}

test "Ctrl+Z takes back a search or a refused markup before it changes the menu" {
  tab = open_tab("/")
  tab.click("Edit The Mill Street Lunch")
  tab.type("Name", "Duo")
  (field, typed, before) =
    each(("Part 3", "Lat", ""), ("Markup, in %", "101", "0"), ("Markup, in %", "0%", "0"))
  if field != "Part 3" { show(tab, "Design") }
  tab.type(field, typed)
  tab.press("ctrl+z")
  expect tab.value(field) == before
    and tab.is_focused(field)
    and prices(tab, mill_street_lunch) == "14.00"
  expect printed(tab, "name").has("Duo")
}

test "Ctrl+Z takes back a dish that was picked, once its search is over" {
  tab = open_tab("/")
  tab.click("Edit The Mill Street Lunch")
  pick(tab, "Part 2", "Smoked Trout")
  expect printed(tab, "included").has("Smoked Trout")
  tab.press("ctrl+z")
  expect saved_menu(tab) == sample_menu()
}

test "Ctrl+Z in a dialog takes back what was typed there, and leaves the menu alone" {
  tab = open_tab("/")
  tab.click("Edit Grilled Cheese")
  tab.type("Name", "Toastie")
  tab.click("New mark")
  tab.press_in("Letters", "D")
  for _ in 0..3 { tab.press("ctrl+z") }
  expect tab.value("Letters") == "" and printed(tab, "name").has("Toastie")
  for label in ["Cancel", "New", "Blank menu"] { tab.click(label) }
  tab.press("ctrl+z")
  expect tab.is_visible("Replace this menu?") and printed(tab, "name").has("Toastie")
}

fn change_cheese(tab: BrowserTab, field: Str, text: Str) {
  tab.click("Edit Grilled Cheese")
  tab.type(field, text)
  tab.click("Done")
}

test "two changes to one field are two steps" {
  tab = open_tab("/")
  for amount in ["11", "15"] { change_cheese(tab, "Price 1", amount) }
  for (button, price) in [("Undo", "11.00"), ("Undo", "10.00"), ("Redo", "11.00")] {
    tab.click(button)
    expect prices(tab, grilled_cheese) == price
  }
}

test "a refused markup leaves no step" {
  tab = open_tab("/")
  change_cheese(tab, "Price 1", "11")
  change_cheese(tab, "Name", "Hot Cheese")
  show(tab, "Design")
  tab.click("Set up takeout")
  tab.type("Markup, in %", "101")
  tab.press("tab")
  expect saved_menu(tab).setup(:takeout).markup == 0
  tab.click("Undo")
  expect entry(tab, grilled_cheese)[..3] == ["Grilled Cheese", "V", "11.00"]
}

test "a refused markup leaves no step in a menu whose edition was never set up" {
  tab = open_tab("/")
  for label in ["New", "Blank menu"] { tab.click(label) }
  show(tab, "Design")
  tab.type("Markup, in %", "101")
  tab.click("Undo")
  expect saved_menu(tab) == sample_menu()
}

fn one_of(edit rng: Rng, options: [Text]) -> Text { options[rng.below(options.size)] }

// Opens a soup's form or an edition's design, and returns the fields there.
fn go_somewhere(tab: BrowserTab, edit rng: Rng) -> List<Text> {
  if rng.below(3) == 0 {
    show(tab, "Design")
    tab.click("Set up {Edition.all[rng.below(3)].name}")
    return ["Hours", "Markup, in %", "Café’s name", "Footer"]
  }

  show(tab, "Dishes")
  soup = css("#edit-{[roasted_tomato, clam_chowder][rng.below(2)]}")
  if tab.attribute(soup, "aria-expanded") != "true" { tab.click(soup) }
  if not tab.is_visible("Lunch price 1") { tab.click("By edition") }
  size = 1 + rng.below(tab.count(css("form .price")))
  ["Name", "Size {size}", "Price {size}", "Lunch price {size}", css("#course-{soups_course}")]
}

// Makes a change in one of these fields, or to the rows of sizes that they're in.
fn change_something(tab: BrowserTab, edit rng: Rng, fields: [Text]) {
  sizes = tab.count(css("form .price"))
  match rng.below(6) {
    0 if sizes > 1 => tab.click("Remove size {1 + rng.below(sizes)}")
    1 if 0 < sizes < 4 => tab.click("Add a size")
    else => {
      tab.press_in(one_of(edit rng, fields), "end")
      for _ in 0..=rng.below(3) { tab.press(one_of(edit rng, ["1", "5", "backspace"])) }
    }
  }
}

test "in any field, Ctrl+Z brings back the menu as it was before the last change" {
  set_time_limit(180s)
  var rng = random.new(each(1..=4))
  tab = open_tab("/")
  var versions: List<Menu> = [sample_menu()]
  for _ in 0..8 {
    change_something(tab, edit rng, go_somewhere(tab, edit rng))
    if saved_menu(tab) != versions.last() { versions.push(saved_menu(tab)) }
  }

  for earlier in reverse versions[..versions.size - 1] {
    tab.press_in(one_of(edit rng, go_somewhere(tab, edit rng)), "ctrl+z")
    expect saved_menu(tab) == earlier
  }
}

type Leaving = by_tab | by_closing | by_another_section

// Types in the field, which is in a soup's form or in Design, and leaves it in a way that's drawn.
fn type_a_run(tab: BrowserTab, edit rng: Rng, field: Str) {
  if field == "Markup, in %" or field == "Hours" {
    show(tab, "Design")
  } else {
    show(tab, "Dishes")
    if not tab.is_visible("Done") { tab.click(css("#edit-{roasted_tomato}")) }
  }

  // One kind of run ends with the text that it began with.
  tab.type(field, one_of(edit rng, ["7", "15", "101", tab.value(field)]))
  match Leaving.all[rng.below(Leaving.all.size)] {
    :by_closing if tab.is_visible("Done") => tab.press_in(field, "escape")
    :by_another_section => show(tab, "Shelf")
    else => tab.press("tab")
  }
}

test "each run of typing that changes the menu is one step, and no other run is" {
  set_time_limit(180s)
  (seed, field) = each((1, "Price 1"), (2, "Description"), (3, "Markup, in %"), (4, "Hours"))
  var rng = random.new(seed)
  tab = open_tab("/")
  var versions: List<Menu> = [sample_menu()], at = 0
  for _ in 0..14 {
    if at > 0 and rng.below(4) == 0 {
      tab.click("Undo")
      at -= 1
    } else {
      type_a_run(tab, edit rng, field)
      if saved_menu(tab) != versions[at] {
        at += 1
        versions = versions[..at] + [saved_menu(tab)]
      }
    }

    expect saved_menu(tab) == versions[at]
    expect (tab.is_enabled("Undo"), tab.is_enabled("Redo")) == (at > 0, at < versions.size - 1)
  }

  for earlier in reverse versions[..at] {
    tab.click("Undo")
    expect saved_menu(tab) == earlier
  }

  for later in versions[1..] {
    tab.click("Redo")
    expect saved_menu(tab) == later
  }
}
