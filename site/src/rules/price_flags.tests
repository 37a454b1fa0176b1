import ../layout/random_menus { Amount, Serving, priced_by_edition, random_menu }
import ../wording { explain }
import ./design { Setup }
import ./fixtures { dish, only, small_menu }
import ./proofreading { findings_in, proofread }

// Pie is in every edition, and dinner and takeout are marked up.
fn flags_on_pie(change: fn(edit Block)) -> List<Text> {
  var menu = small_menu()
  for edition in [Edition.dinner, :takeout] { menu.setups[edition] = Setup { markup: 10 } }
  change(edit menu.courses[1].blocks[0])
  proofread(menu).filter(it => it.block == 21).map(it => explain(it.problem, menu))
}

test "a price with a digit that can't be marked up is flagged, and always names its editions" {
  typed = each("12 / lb", "+2", "8-12", "４")
  expect flags_on_pie(it => it.prices[0].amount = typed)
    == ["“{typed}” can’t be marked up in the dinner and takeout editions."]
  expect flags_on_pie(it => (it.prices[0].amount, it.editions) = (typed, only([:dinner])))
    == ["“{typed}” can’t be marked up in the dinner edition."]
}

test "it isn't if it has no digit, is mistyped, is an own price or isn't printed" {
  expect flags_on_pie(it => it.prices[0].amount = "MP") == []
  expect flags_on_pie(it => it.prices[0].amount = "4..5") == ["“4..5” doesn’t look like a price."]
  expect flags_on_pie(it => it.prices[0].own[:dinner] = "12 / lb") == []
  expect flags_on_pie(it => it.prices.push(Price {
    size: "Big",
    amount: "12 / lb",
    editions: only([:lunch]),
  })) == []
}

test "a slip that no edition prints isn't flagged" {
  expect flags_on_pie(it => {
    it.prices[0].amount = "4..5"
    for edition in Edition.all { it.prices[0].own[edition] = "5" }
  }) == []

  expect flags_on_pie(it => (it.prices[0].amount, it.editions) = ("4..5", only([]))) == []
}

test "an edition in which all of a dish's sizes are unticked isn't one of the dish's" {
  expect flags_on_pie(it => it.prices = [Price { editions: only([:lunch, :dinner]) }])
    == ["It has no price."]
}

test "a ticked size with no price keeps its dish in the edition, flagged" {
  expect flags_on_pie(it => it.prices = [
    Price { size: "Slice" },
    Price { amount: "5", editions: only([:lunch]) },
  ]) == ["It has no price in the dinner and takeout editions."]
}

// What a guest would find wrong, worked out from the tables that the menu was drawn from.
fn complaints(block: Block, edition: Edition) -> List<Text> {
  var found = Set<Text>(), headings = Set<Text>()
  for price in block.prices {
    own = price.own.get(edition) else " "
    typed = if own == " " { price.amount } else { own }
    if typed == " " or not price.editions.has(edition) { continue }
    serving = Serving.all.first_where(it => it.typed == price.size) else panic("no such size")
    if not headings.add(serving.heading) { found.add("It has two prices for the same size") }
    if typed == Amount.garbled.typed { found.add("“4..5” doesn’t look like a price") }
  }

  if headings.is_empty() { found.add("It has no price") }
  found.keys()
}

test "each edition counts just the flags that are true of it, and they name it if they must" (
  seed: u32,
  edition: Edition,
) {
  menu = priced_by_edition(random_menu(seed), seed)
  findings = findings_in(proofread(menu), menu, edition).filter(it => it.problem is :price(_))
  ticked = Edition.all.map(it => ticked_blocks(menu, it))
  for block in menu.blocks() {
    editions = Edition.all.filter(it => block.is_food() and ticked[Int(it)].has(block))
    expected = if editions.has(edition) { complaints(block, edition) } else { [] }
    flags = findings.filter(it => it.block == block.id).map(it => explain(it.problem, menu))
    expect flags.sorted()
      == expected
        .map(words => {
          names = editions.filter(it => complaints(block, it).has(words)).map(it => it.name)
          if names.size == editions.size { return "{words}." }
          "{words} in the {names.join(" and ")} {if names.size == 1 { "edition" } else { "editions" }}."
        })
        .sorted()
  }
}
