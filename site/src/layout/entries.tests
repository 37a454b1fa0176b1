import ../rules/editions { printed_blocks }
import ../rules/fixtures { dish, small_menu }
import ../rules/menu { Pick }
import ../rules/price_tables { price_tables }
import ./price_grid { PriceGrid }

fn set_alone(block: Block, width: F64) -> Drawing {
  menu = small_menu()
  grid = PriceGrid(price_tables([block], [block], :lunch)[0], menu, width)
  entry(block, grid.rows[0], grid.room, width, menu, :lunch, printed_blocks(menu, :lunch))
}

fn lines_of(drawing: Drawing) -> List<Text> {
  var lines = Map<Text, List<Text>>()
  for run in drawing.runs { lines.get_or_insert("{run.y}", []).push(run.text) }
  lines.values().map(line => line.join(" "))
}

test "a dish has its name, marks and prices on one line, with its description below" {
  soup = Block {
    ..dish(1, "Leek", prices: [("Cup", "4"), ("Bowl", "6.5")]),
    description: "Hot",
    marks: [2, 1],
  }

  expect lines_of(set_alone(soup, 250.0)) == ["Leek V GF 4.00 6.50", "Hot"]
  expect lines_of(set_alone(soup, 110.0)) == ["Leek V GF", "4.00 6.50", "Hot"]
}

test "marks that don't fit beside a name go under it together" {
  salad = Block { ..dish(1, "Beet & Walnut"), marks: [1, 2, 3] }
  expect lines_of(set_alone(salad, 130.0)) == ["Beet & Walnut 5.00", "V GF N"]
}

test "a set meal lists its dishes with their marks" {
  duo = small_menu().courses[1].blocks[2]
  expect lines_of(set_alone(duo, 250.0)) == ["Duo 5.00", "Tomato V or Chowder", "with Pie N"]
}

test "a chosen size goes between a dish's name and its marks, and stays on their line" {
  soups = [Pick { dish: 13, size: :row(0) }, Pick { dish: 12, size: :row(0) }]
  duo = Block { ..dish(23, "Duo"), kind: :set_meal([soups, [Pick { dish: 12, size: :row(1) }]]) }
  expect lines_of(set_alone(duo, 250.0))
    == ["Duo 5.00", "Chowder (Bowl) or Tomato (Cup) V", "with Tomato (Bowl) V"]
  expect lines_of(set_alone(duo, 120.0))
    == ["Duo 5.00", "Chowder (Bowl)", "or Tomato (Cup) V", "with Tomato (Bowl) V"]
}

test "a note keeps its line breaks, and has no price" {
  sign = Block { ..dish(1, "Hours"), kind: :note, description: "Mon to Fri\nSat" }
  expect lines_of(set_alone(sign, 250.0)) == ["Hours", "Mon to Fri", "Sat"]
}

test "prices that are wider than the column shrink to fit it" {
  wordy = dish(1, "Crab", prices: [("Half", "ask your server"), ("Whole", "ask your server")])
  expect set_alone(wordy, 100.0).runs.all(run => run.x >= 0.0 and run.right() <= 100.001)
}
