import ./fixtures { dish, only }
import ./pasting { Pasting }

fn headings_of(blocks: [Block]) -> List<Text> {
  price_tables(blocks, blocks, :lunch).map(table => table.headings.join("|"))
}

fn rows_of(blocks: [Block]) -> List<Text> {
  var rows = List<Text>()
  for table in price_tables(blocks, blocks, :lunch) {
    for block in table.blocks {
      rows.push(table.cells(block).map(cell => cell.map(price => price.amount).join("/")).join("|"))
    }
  }

  rows
}

test "dishes share columns, however their sizes were typed" {
  soups = [
    dish(1, "Bread", prices: [("", "3")]),
    dish(2, "Chowder", prices: [("Bowl", "9")]),
    dish(3, "Tomato", prices: [("cup", "4"), (" bowl ", "7")]),
    dish(4, "Lentil", prices: [("BOWL", "8"), ("Cup", "5")]),
  ]
  expect headings_of(soups) == ["CUP|BOWL|EACH"]
  expect rows_of(soups) == ["||3", "|9|", "4|7|", "5|8|"]
}

test "a fourth size starts a new table" {
  dishes = [
    dish(1, "Tomato", prices: [("Cup", "4"), ("Bowl", "7")]),
    dish(2, "Caesar", prices: [("Half", "6"), ("Whole", "11")]),
  ]
  expect headings_of(dishes) == ["CUP|BOWL", "HALF|WHOLE"]
}

test "a dish with four sizes of its own shares them with its neighbors" {
  pizzas = [
    dish(1, "Bianca", prices: [("L", "9")]),
    dish(2, "Marinara", prices: [("S", "1"), ("M", "2"), ("L", "3"), ("XL", "4")]),
    dish(3, "Funghi", prices: [("M", "5")]),
  ]
  expect rows_of(pizzas) == ["||9|", "1|2|3|4", "|5||"]
}

test "a size with no price gets no column" {
  expect headings_of([dish(1, "Tomato", prices: [("Cup", " "), ("Bowl", "7")])]) == ["BOWL"]
}

test "two prices for one size are both kept" {
  expect rows_of([dish(1, "Tomato", prices: [("Cup", "4"), ("cup", "5")])]) == ["4/5"]
}

test "a size that was pasted shares the column of one that was typed" {
  pasted = each("Pequen\u{303}o", "Pequeño\u{200b}")
  coffees = [
    dish(1, "Latte", prices: [("Pequeño", "4")]),
    dish(2, "Cortado", prices: [(pasted, "3")]),
  ]
  expect headings_of(coffees) == ["PEQUEÑO"]
}

test "sizes that look alike have one heading" (pasting: Pasting) {
  (size, heading) = each(("Pequeño", "PEQUEÑO"), (" à  part", "À PART"), (" ", "EACH"))
  expect heading_of(Price { size: pasting.of(size) }) == heading
}

// Each listing is a dish's sizes, such as "Cup Bowl".
fn sold_as(listings: [Str]) -> List<Block> {
  listings.map(listing => dish(1, "Soup", prices: listing.words().list().map(size => (size, "5"))))
}

test "sizes that the dishes don't put in order stay as they came" {
  expect headings_of(sold_as(["Bowl", "Cup"])) == ["BOWL|CUP"]
  expect headings_of(sold_as(["Mug", "Bowl", "Cup", "Cup Bowl"])) == ["MUG|CUP|BOWL"]
  expect headings_of(sold_as(["Bowl", "Cup", "Mug", "Cup Bowl"])) == ["CUP|BOWL|MUG"]
}

test "sizes stay as they came if no order suits every dish" {
  expect headings_of(sold_as(["Bowl", "Cup", "Cup Bowl", "Bowl Cup"])) == ["BOWL|CUP"]
  expect headings_of(sold_as(["Bowl", "Cup", "Mug", "Cup Bowl", "Bowl Mug", "Mug Cup"]))
    == ["BOWL|CUP|MUG"]
}

test "dishes that disagree about other sizes don't unsettle a table" {
  expect headings_of(sold_as(["Bowl", "Cup", "Cup Bowl", "Half Whole", "Whole Half"]))
    == ["CUP|BOWL", "HALF|WHOLE"]
}

test "two sizes are put in order by way of a third, which isn't printed" {
  tables =
    price_tables(sold_as(["Bowl", "Cup"]), sold_as(["Bowl", "Cup", "Cup Mug", "Mug Bowl"]), :lunch)
  expect tables[0].headings == ["CUP", "BOWL"]
}

test "a size that a dish lists twice running doesn't unsettle the order" {
  expect headings_of(sold_as(["Bowl", "Cup", "Cup Cup Bowl"])) == ["CUP|BOWL"]
}

test "a size that only has another edition's price gets no column, but still settles the order" {
  var soups = sold_as(["Bowl", "Cup", "Cup Mug Bowl"])
  for edit price in soups[2].prices {
    price.amount = ""
    price.own[:dinner] = "6"
  }

  expect headings_of(soups) == ["CUP|BOWL"]
  expect price_tables(soups, soups, :dinner)[0].headings == ["CUP", "MUG", "BOWL"]
}

fn without_at_lunch(size: Str, take blocks: List<Block>) -> List<Block> {
  for edit block in blocks {
    for edit price in block.prices {
      if price.size == size { price.editions = only([:dinner]) }
    }
  }

  blocks
}

test "an unticked size takes none of the shared columns" {
  dishes = without_at_lunch("Cup", sold_as(["Cup Bowl", "Half Whole"]))
  expect headings_of(dishes) == ["BOWL|HALF|WHOLE"]
  expect price_tables(dishes, dishes, :dinner).size == 2
}

test "unticking a size moves no other heading, even where the dishes don't settle their order" {
  var soups = sold_as(["Cup Mug", "Bowl", "Cup"])
  expect headings_of(soups) == ["CUP|MUG|BOWL"]
  soups[0].prices[0].editions = only([:dinner])
  expect headings_of(soups) == ["CUP|MUG|BOWL"]

  others = sold_as(["Bowl", "Mug", "Cup", "Cup Bowl"])
  expect headings_of(others) == ["MUG|CUP|BOWL"]
  expect headings_of(without_at_lunch("Cup", others)) == ["MUG|BOWL"]
}

test "a disagreement about unticked sizes doesn't unsettle the others" {
  soups = sold_as(["Bowl", "Cup", "Cup Bowl", "Half Whole", "Whole Half"])
  expect headings_of(without_at_lunch("Half", soups)) == ["CUP|BOWL|WHOLE"]
}
