// Removing things to the shelf, and each way of putting them back in their places.
import test_tabs { BrowserTab, css, open_tab, wait }
import ./older_saves { without_places }
import ./reading { flags, has_no_flags, page, printed }
import ./sample_ids {
  mill_street_lunch, salads_course, sandwiches_course, soups_course, three_course_supper,
}
import ./steps { choose_file, reload_with, show }

with test_tabs

const note = "All come with our own sourdough"
const all_soups: List<Text> = [note, "Roasted Tomato", "Clam Chowder", "French Onion", "Red Lentil"]

// The waits keep two presses in one spot from being taken for a double click.
fn click_each(tab: BrowserTab, labels: [Str]) {
  for label in labels {
    tab.click(label)
    wait(1s)
  }
}

fn put_back_each(tab: BrowserTab, titles: [Str]) {
  show(tab, "Shelf")
  for title in titles { click_each(tab, ["Put back {title}"]) }
  show(tab, "Dishes")
}

fn listed(tab: BrowserTab, course: Int) -> List<Text> {
  tab.texts(css(".course:has(#course-{course}) .title"))
}

fn soups(tab: BrowserTab) -> List<Text> { listed(tab, soups_course) }

test "a removed dish waits on the shelf, and goes back to its place" {
  tab = open_tab("/")
  tab.click("Remove Clam Chowder")
  expect printed(tab, "name")[1] == "French Onion"
  tab.reload()
  show(tab, "Shelf")
  expect tab.texts(css(".shelf strong, .shelf small")) == ["Clam Chowder", "From Soups"]
  tab.click("Put back Clam Chowder")
  expect printed(tab, "name")[1] == "Clam Chowder" and tab.count(css(".shelf li")) == 0
}

test "a dish that's put back twice is there once" {
  tab = open_tab("/")
  tab.click("Edit Clam Chowder")
  tab.click("Remove Clam Chowder")
  tab.click("Undo")
  tab.click("Put back")
  expect printed(tab, "name")[..3] == ["Roasted Tomato", "Clam Chowder", "French Onion"]
}

test "a removed course's dishes are shelved, and can be deleted" {
  tab = open_tab("/")
  tab.click("More for Salads")
  tab.click("Remove course")
  expect printed(tab, "course")[..2] == ["SOUPS", "SANDWICHES"]
  expect tab.texts(css(".sections .badge")) == ["2"]
  show(tab, "Shelf")
  tab.click("Delete Beet & Walnut")
  expect tab.texts(css(".shelf strong")) == ["Little Gem Caesar"]
}

test "only the latest removal has a notice, and its button puts back that dish" {
  tab = open_tab("/")
  for label in ["Remove Clam Chowder", "Remove French Onion", "Put back"] { tab.click(label) }
  expect printed(tab, "name")[..3] == ["Roasted Tomato", "French Onion", "Red Lentil"]
}

test "a flag's button and the shelf's put dishes back in their places" {
  tab = open_tab("/")
  before = page(tab)
  click_each(tab, ["Remove Roasted Tomato", "Remove Clam Chowder"])
  tab.click(css("#block-{mill_street_lunch} .flag button"))
  put_back_each(tab, ["Clam Chowder"])
  expect soups(tab) == all_soups and has_no_flags(tab)
  expect page(tab) == before
}

test "the notice's button puts a dish back in its place" {
  tab = open_tab("/")
  click_each(tab, ["Remove Roasted Tomato", "Remove Clam Chowder"])
  tab.click(css("#block-{mill_street_lunch} .flag button"))
  tab.click("Put back")
  expect soups(tab) == all_soups
}

test "a dish finds its place while one above it stays on the shelf" {
  tab = open_tab("/")
  click_each(tab, ["Remove French Onion", "Remove Roasted Tomato"])
  show(tab, "Shelf")
  expect tab.texts(css(".shelf strong")) == ["Roasted Tomato", "French Onion"]
  put_back_each(tab, ["French Onion"])
  expect soups(tab) == [note, "Clam Chowder", "French Onion", "Red Lentil"]
  for meal in [mill_street_lunch, three_course_supper] {
    expect flags(tab, meal) == ["Roasted Tomato is off the menu."]
  }
}

test "a course that's put back last block first is as it began" {
  tab = open_tab("/")
  before = page(tab)
  click_each(tab, ["More for Soups", "Remove course"])
  put_back_each(tab, ["Red Lentil", "French Onion", "Clam Chowder", "Roasted Tomato", note])
  expect soups(tab) == all_soups and page(tab) == before
}

test "two courses come back in their places, each with its first dish to be put back" {
  tab = open_tab("/")
  click_each(tab, ["More for Salads", "Remove course", "More for Sandwiches", "Remove course"])
  put_back_each(tab, ["Smoked Trout", "Little Gem Caesar"])
  expect [1, 2, 3, 4].map(nth => tab.value(css(".course:nth-of-type({nth}) header input")))
    == ["Soups", "Salads", "Sandwiches", "Mains"]
  expect listed(tab, salads_course) == ["Little Gem Caesar"]
    and listed(tab, sandwiches_course) == ["Smoked Trout"]
}

test "a dish that's added meanwhile comes after those on the shelf" {
  tab = open_tab("/")
  click_each(tab, ["Remove French Onion", "Remove Red Lentil", "Add a dish to Soups"])
  tab.type("Name", "Leek & Potato")
  put_back_each(tab, ["French Onion", "Red Lentil"])
  expect soups(tab) == all_soups + ["Leek & Potato"]
}

type Interruption = reload | file | undo_and_redo

test "places outlast a neighbor's deletion, and then a reload, a file, or Undo and Redo" {
  tab = open_tab("/")
  click_each(tab, ["Remove Roasted Tomato", "Remove Clam Chowder", "Remove French Onion"])
  show(tab, "Shelf")
  tab.click("Delete Clam Chowder")
  match each(Interruption.reload, :file, :undo_and_redo) {
    :reload => tab.reload()
    :file => {
      click_each(tab, ["Save to a file", "New", "Blank menu", "Replace"])
      choose_file(tab, tab.downloads()[0].body)
    }
    :undo_and_redo => click_each(tab, ["Undo", "Undo", "Undo", "Redo", "Redo", "Redo"])
  }

  put_back_each(tab, ["Roasted Tomato", "French Onion"])
  expect soups(tab) == [note, "Roasted Tomato", "French Onion", "Red Lentil"]
}

test "a dish comes back between its neighbors after another is dragged past them" {
  tab = open_tab("/")
  tab.resize(1400, 1000)
  tab.click("Remove Clam Chowder")
  tab.drag("Move Red Lentil", "Move Roasted Tomato")
  put_back_each(tab, ["Clam Chowder"])
  expect soups(tab) == [note, "Red Lentil", "Roasted Tomato", "Clam Chowder", "French Onion"]
}

test "an older menu opens with its shelf, from a file or from the browser" {
  tab = open_tab("/")
  if each(true, false) {
    choose_file(tab, without_places)
  } else {
    reload_with(tab, without_places)
  }

  show(tab, "Shelf")
  expect tab.texts(css(".shelf strong")) == ["Clam Chowder", "Roasted Tomato"]
  put_back_each(tab, each(["Clam Chowder", "Roasted Tomato"], ["Roasted Tomato", "Clam Chowder"]))
  expect soups(tab) == all_soups
}
