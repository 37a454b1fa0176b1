import test_tabs { css, open_tab }
import ../reading { page, printed }
import ../steps { choose_file }

with test_tabs

test "a menu that's saved to a file opens in another browser" {
  tab = open_tab("/")
  tab.click("Remove Roasted Tomato")
  tab.click("Save to a file")
  other = open_tab("/", browser: "phone")
  choose_file(other, tab.downloads()[0].body)
  expect page(other) == page(tab)
  expect other.is_visible("1 flag")
}

test "a file that isn't a menu changes nothing" {
  tab = open_tab("/")
  choose_file(tab, `{"name": "package"}`)
  expect tab.is_visible("That file isn’t a menu that was saved from here.")
    and tab.is_disabled("Undo")
}

test "starting over asks first once there's work to lose, and can be undone" {
  tab = open_tab("/")
  tab.click("Roasted Tomato at lunch")
  for label in ["New", "Blank menu", "Cancel"] { tab.click(label) }
  expect printed(tab, "name")[0] == "Clam Chowder"
  for label in ["New", "Blank menu", "Replace"] { tab.click(label) }
  expect page(tab) == ["My Café", "LUNCH"]
  expect tab.is_visible("Nothing is in the lunch edition yet. Add a dish, or tick one for it.")
  tab.click("Undo")
  expect printed(tab, "name")[0] == "Clam Chowder"
}

test "the page says so if what it saved can't be read" {
  tab = open_tab("/")
  expect tab.count(css(".alert")) == 0
  tab.store(:unsent, "menu", "garbled")
  expect tab.has_text(css(".alert"), "couldn’t be read")
}
