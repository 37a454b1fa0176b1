import test_tabs { BrowserTab, css, open_tab, role }
import ../reading { entry, printed }
import ../sample_ids { latte, roasted_tomato }
import ../steps { show }

with test_tabs

test "a mark that's made from a dish's form goes on that dish, and into its editions' legends" {
  tab = open_tab("/")
  tab.click("Edit Latte")
  tab.click("New mark")
  tab.type("Letters", "M")
  tab.type("Meaning", "Milk")
  tab.click("Save mark")
  expect entry(tab, latte)[..2] == ["Latte", "M"] and printed(tab, "legend").last() == "Milk"
  show(tab, "Marks")
  expect tab.texts(css(".marks small"))[4..]
    == ["In the legend for lunch, dinner", "In the legend for lunch, takeout"]
}

test "a mark needs letters of its own and a meaning, and Cancel changes nothing" {
  tab = open_tab("/")
  show(tab, "Marks")
  tab.click("New mark")
  tab.type("Letters", " gf")
  tab.click("Save mark")
  expect tab.texts(role(:alert)) == ["Say what the mark means."]
  tab.type("Meaning", "Grass fed")
  tab.click("Save mark")
  expect tab.texts(role(:alert)) == ["GF already means “Gluten free”."]
  tab.click("Cancel")
  expect tab.is_disabled("Undo")
}

test "a mark that's changed or deleted changes on its dishes and in the legend" {
  tab = open_tab("/")
  show(tab, "Marks")
  tab.click("Change Vegan")
  tab.type("Letters", "PB")
  tab.click("Save mark")
  expect entry(tab, roasted_tomato)[1] == "PB"
    and tab.texts(css(".preview .foot text"))[2..4] == ["PB", "Vegan"]
  for label in ["Delete Vegan", "Cancel"] { tab.click(label) }
  expect entry(tab, roasted_tomato)[1] == "PB"
  tab.click("Delete Vegan")
  tab.click("Delete")
  expect not printed(tab, "mark").has("PB") and not printed(tab, "legend").has("Vegan")
}

fn kinds(tab: BrowserTab) -> Text { tab.texts(css(".marks .badge")).join(" ") }

test "a mark starts as a promise, whatever it means, and its kind is chosen in its form" {
  tab = open_tab("/")
  show(tab, "Marks")
  expect kinds(tab) == "Promise Promise Promise Warning Warning"
  tab.click("New mark")
  tab.type("Letters", "E")
  tab.type("Meaning", "Contains egg")
  expect tab.is_checked("Promise")
  for label in ["Save mark", "Change Vegan", "Warning", "Save mark", "Change Contains nuts"] {
    tab.click(label)
  }

  expect tab.is_checked("Warning")
  tab.type("Meaning", "Nuts")
  tab.click("Save mark")
  tab.reload()
  show(tab, "Marks")
  expect kinds(tab) == "Promise Warning Promise Warning Warning Promise"
}
