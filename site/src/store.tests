// What the browser keeps between visits.
import test_tabs { css, open_tab }
import ./older_saves { without_kinds }
import ./reading { prices_by_edition, printed }
import ./sample_ids { filter_coffee, first_added, mill_street_lunch, roasted_tomato }
import ./steps { choose_file, edit_by_edition, reload_with, show }

with test_tabs

test "a menu that was opened with large ids is still there after a change and a reload" {
  tab = open_tab("/")
  choose_file(tab, `{"title": "Mine", "courses": [{"id": 999999999}], "next_id": 1000000000}`)
  tab.click("Add a course")
  tab.reload()
  expect printed(tab, "title") == ["Mine"]
}

test "own prices, size ticks and markups outlast the shelf, a reload, a file, Duplicate and Undo" {
  set_time_limit(120s)
  tab = open_tab("/")
  edit_by_edition(tab, "Roasted Tomato")
  tab.type("Dinner price 2", "9.50")
  tab.click("Size 1 at dinner")
  show(tab, "Design")
  tab.click("Set up takeout")
  tab.type("Markup, in %", "10")
  show(tab, "Dishes")
  expected: List<Text> = ["5.00, 8.00", "9.50", "5.50, 9.00"]
  expect prices_by_edition(tab, roasted_tomato) == expected

  tab.click("Remove Roasted Tomato")
  tab.click(css("#block-{mill_street_lunch} .flag button"))
  expect prices_by_edition(tab, roasted_tomato) == expected
  tab.reload()
  expect prices_by_edition(tab, roasted_tomato) == expected
  tab.click("Save to a file")
  other = open_tab("/", browser: "phone")
  choose_file(other, tab.downloads()[0].body)
  expect prices_by_edition(other, roasted_tomato) == expected

  for label in ["Edit Roasted Tomato", "Duplicate"] { tab.click(label) }
  expect prices_by_edition(tab, first_added) == expected
  tab.type("Dinner price 2", "12")
  expect prices_by_edition(tab, first_added)[1] == "12.00"
    and prices_by_edition(tab, roasted_tomato) == expected
  tab.click("Undo")
  expect prices_by_edition(tab, first_added) == expected and tab.value("Dinner price 2") == "9.50"
}

test "an older save prints the prices that it did" {
  tab = open_tab("/")
  reload_with(tab, without_kinds.replace(`"3.75"`, `"3.71"`))
  expect prices_by_edition(tab, filter_coffee) == ["3.00, 3.71", "3.00, 3.71", "3.00, 3.71"]
  expect tab.count(css(".alert, .differs")) == 0
}
