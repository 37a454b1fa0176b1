import test_tabs { BrowserTab, css, open_tab, role }
import ../reading { all_flags, entry, has_no_flags, parts }
import ../sample_ids { first_added, mill_street_lunch, three_course_supper }
import ../steps { pick, show }

with test_tabs

test "a set meal is built from the menu's dishes, and prints their marks" {
  tab = open_tab("/")
  tab.click("Add a set meal to Set Meals")
  tab.type("Name", "Tea Time")
  pick(tab, "Part 1", "Latte")
  pick(tab, "Part 1", "Cortado")
  pick(tab, "Part 2", "Chocolate Pot")
  tab.type("Price 1", "10")
  expect entry(tab, first_added).join(" ")
    == "Tea Time 10.00 Latte or Cortado with Chocolate Pot V GF"
}

// The dishes in each field of the open form.
fn fields(tab: BrowserTab) -> List<Text> {
  List.filled_by(tab.count(css("fieldset:has(.hint) > div")), at => {
    tab.texts(css("fieldset > div:nth-of-type({at + 1}) .chip .dish")).join("/")
  })
}

fn supper_without_mains() -> BrowserTab {
  tab = open_tab("/")
  show(tab, "Dinner")
  tab.click("Edit Three-Course Supper")
  for _ in 0..2 { tab.press_in("Part 2", "backspace") }
  tab
}

const starters = "Roasted Tomato/Little Gem Caesar"

test "a part that's emptied keeps its place for the dish that's picked next" {
  tab = supper_without_mains()
  expect fields(tab) == [starters, "", "Pear & Almond Tart", ""]
  expect parts(tab, three_course_supper)
    == "Roasted Tomato VG or Little Gem Caesar with Pear & Almond Tart V N"
  expect has_no_flags(tab)
  pick(tab, "Part 2", "Braised Short Rib")
  expect parts(tab, three_course_supper)
    == "Roasted Tomato VG or Little Gem Caesar with Braised Short Rib GF with Pear & Almond Tart V N"
}

type Closing = done | reload | duplicate | other_form

test "a part that's still empty goes, however its form is closed" {
  tab = supper_without_mains()
  match each(Closing.done, :reload, :duplicate, :other_form) {
    :done => tab.click("Done")
    :reload => tab.reload()
    :duplicate => {
      tab.click("Duplicate")
      expect fields(tab) == [starters, "Pear & Almond Tart", ""]
    }
    :other_form => tab.click("Edit Latte")
  }

  tab.click(css("#edit-{three_course_supper}"))
  expect fields(tab) == [starters, "Pear & Almond Tart", ""]
}

test "dropping an empty part is no step of Undo, and leaves Redo alone" {
  tab = supper_without_mains()
  pick(tab, "Part 2", "Braised Short Rib")
  tab.click("Undo")
  expect fields(tab) == [starters, "", "Pear & Almond Tart", ""]
  for label in ["Done", "Undo"] { tab.click(label) }
  expect parts(tab, three_course_supper).contains("with Mushroom Risotto V GF with")
  for _ in 0..2 { tab.click("Redo") }
  expect parts(tab, three_course_supper).contains("with Braised Short Rib GF with")
}

test "a set meal with only empty parts has no dishes, and is dropped if it has nothing else" {
  tab = open_tab("/")
  tab.click("Add a set meal to Set Meals")
  pick(tab, "Part 1", "Latte")
  tab.press_in("Part 1", "backspace")
  tab.type("Name", "Tea Time")
  expect all_flags(tab) == ["It includes no dishes.", "It has no price."]
  expect entry(tab, first_added) == ["Tea Time"]
  tab.type("Name", "")
  tab.click("Done")
  expect tab.count(css("#block-{first_added}")) == 0
}

test "a set meal follows a dish that's renamed" {
  tab = open_tab("/")
  tab.click("Edit Grilled Cheese")
  tab.type("Name", "Toastie")
  expect entry(tab, mill_street_lunch).join(" ").ends_with("Red Lentil VG with Toastie V")
}

test "a set meal's form points out a dish that has gone, and offers only dishes" {
  tab = open_tab("/")
  tab.click("Remove Red Lentil")
  tab.click("Edit The Mill Street Lunch")
  expect tab.texts(css(".chip .missing")) == ["Red Lentil"]
  tab.type("Part 3", "ee")
  offered = tab.texts(role(:option))
  expect offered.has("Beet & Walnut") and not offered.has("Three-Course Supper")
}

test "Backspace in the field for a new part adds no part" {
  tab = supper_without_mains()
  tab.press_in("Part 4", "backspace")
  expect fields(tab).size == 4
}
