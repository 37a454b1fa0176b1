// These measure what a real browser has drawn.
import test_tabs { BoundingBox, BrowserTab, css, open_tab, wait }
import ../reading { entry, printed }
import ../sample_ids {
  clam_chowder, cortado, first_added, french_onion, red_lentil, rhubarb_lemonade, roasted_tomato,
}
import ../steps { show }

with test_tabs

fn boxes(tab: BrowserTab, selector: Str) -> List<BoundingBox> {
  tab.bounding_boxes(css(".preview {selector}"))
}

fn right(box: BoundingBox) -> F64 { box.x + box.width }

// The nearest size heading that's straight above each of a block's prices.
fn sizes_above(tab: BrowserTab, block: Int) -> List<Text> {
  (headings, names) = (boxes(tab, "[data-role=size]"), printed(tab, "size"))
  boxes(tab, "[data-block='{block}'] [data-role=price]").map(price => {
    at = headings.find_last_where(it => it.y < price.y and (right(it) - right(price)).abs() < 2.0)
      else return "nothing"
    names[at]
  })
}

fn still_tab() -> BrowserTab {
  tab = open_tab("/")
  tab.set_reduced_motion(true)
  tab.resize(1400, 1000)
  tab
}

test "each price is drawn under its own size, even in a course that goes on in a new column" {
  tab = still_tab()
  expect sizes_above(tab, roasted_tomato) == ["CUP", "BOWL"]
    and sizes_above(tab, french_onion) == ["BOWL"]
  expect sizes_above(tab, cortado) == ["SMALL"] and sizes_above(tab, rhubarb_lemonade) == ["LARGE"]
  for course in ["Salads", "Sandwiches", "Set Meals", "Sweets", "Drinks"] {
    tab.click("{course} at lunch")
  }

  expect printed(tab, "course") == ["SOUPS", "SOUPS"] and printed(tab, "continued") == ["continued"]
  expect sizes_above(tab, french_onion) == ["BOWL"]
    and sizes_above(tab, red_lentil) == ["CUP", "BOWL"]
}

test "the two columns end on one line, above the legend, and no dishes overlap" {
  tab = still_tab()
  entries = boxes(tab, ".halo")
  second = entries.find_where(box => box.x > right(entries[0])) else panic("there's one column")
  bottoms = entries.map(box => box.y + box.height)
  expect (bottoms[second - 1] - bottoms[entries.size - 1]).abs() < 1.0
  expect bottoms[second - 1] < boxes(tab, ".foot")[0].y
  for at in 1..entries.size { expect at == second or bottoms[at - 1] <= entries[at].y }
}

test "Cup comes before Bowl in every edition if any soup lists them so" {
  tab = still_tab()
  for label in [
    "Edit Roasted Tomato",
    "Remove size 1",
    "Edit Clam Chowder",
    "Remove size 2",
    "Done",
  ] {
    tab.click(label)
    wait(1s)
  }

  for edition in ["Lunch", "Dinner", "Takeout"] {
    show(tab, edition)
    expect printed(tab, "size")[..2] == ["CUP", "BOWL"]
      and sizes_above(tab, roasted_tomato) == ["BOWL"]
    if edition != "Takeout" {
      expect sizes_above(tab, clam_chowder) == ["CUP"]
        and sizes_above(tab, french_onion) == ["BOWL"]
    }

    if edition != "Dinner" {
      expect sizes_above(tab, red_lentil) == ["CUP", "BOWL"]
        and entry(tab, red_lentil)[2..4] == ["5.00", "8.50"]
    }
  }
}

test "a part of a set meal that wraps is indented, and the next part isn't" {
  tab = still_tab()
  show(tab, "Dinner")
  expect printed(tab, "joiner") == ["or", "with", "or", "with"]
  [_, main, wrapped, sweet] = boxes(tab, "[data-role=joiner]") else panic("it has four joiners")
  expect main.y < wrapped.y < sweet.y
  expect wrapped.x > main.x + 10.0 and (sweet.x - main.x).abs() < 1.0
}

test "a note's blank line takes no room" {
  set_time_limit(120s)
  tab = still_tab()
  tab.click("Add a note to Soups")
  [with_blank, without] = ["One\n\nTwo", "One\nTwo"].map(text => {
    tab.type("Text", text)
    expect tab.value("Text") == text and entry(tab, first_added) == ["One", "Two"]
    boxes(tab, "[data-block='{first_added}'] text")
  }) else panic("two texts were typed")

  expect with_blank == without
}

test "the outline of an open or flagged dish is clear of the size headings, and holds its mark" {
  set_time_limit(120s)
  tab = still_tab()
  show(tab, "Design")
  tab.click(each("Classic", "Modern", "Typewriter"))
  show(tab, "Dishes")
  tab.click("Edit Roasted Tomato")
  tab.type("Price 1", "5..0")
  (outline, heading) = (boxes(tab, ".chosen.flagged .halo")[0], boxes(tab, "[data-role=size]")[0])
  expect heading.y + heading.height <= outline.y
  expect outline.y < boxes(tab, ".chosen .outline")[0].y
}
