// These read the finished pages as a guest would, by where things are, and compare what they find
// with the menu. What they expect is worked out here, without the rules' own functions.
import unicode
import ../rules/amounts { PriceStyle }
import ../rules/design { Paper, Setup, Typeface }
import ../rules/fixtures { dish }
import ../rules/menu { Block, Course, Pick, Price }
import ../sample { sample_menu }
import ../sample_ids { roasted_tomato, sourdough_note }
import ./drawing { Drawing, Role, Run }
import ./page_flags { PageFlag, flagged_blocks, too_tall_flags }
import ./random_menus {
  Amount, Serving, priced_by_edition, random_menu, repriced, set_up, with_chosen_sizes,
}

// A line may end inside a long word, so text is compared without its spaces.
fn squeezed(text: Str) -> Text { unicode.words(text).join("") }

fn text_of(runs: [Run], role: Role) -> Text { squeezed(texts(runs, role).join("")) }

fn texts(runs: [Run], role: Role) -> List<Text> {
  runs.filter(run => run.role == role).map(run => run.text)
}

// What an edition should print for a size, if anything.
fn expected_amount(price: Price, menu: Menu, edition: Edition) -> Text? {
  own = price.own.get(edition) else " "
  typed = if own == " " { price.amount } else { own }
  amount = Amount.all.first_where(it => it.typed == typed) else panic("no such amount")
  if amount is :blank or not price.editions.has(edition) { return none }
  setup = menu.setup(edition)
  if own == " " and setup.markup > 0 and amount.in_cents is some(usual) {
    var cents = usual
    while cents * 100 < usual * (100 + setup.markup) or cents % setup.step.cents != 0 { cents += 1 }
    return in_each_style(cents)[Int(menu.price_style)]
  }

  amount.printed.split('|').list()[Int(menu.price_style)]
}

fn in_each_style(cents: Int) -> List<Text> {
  (whole, fraction) = (cents / 100, (cents % 100).zero_pad(2))
  plain = "{whole}.{fraction}"
  [plain, plain.replace(".00", ""), "${plain}", "£{plain}", "{whole},{fraction} €"]
}

fn serving_of(price: Price) -> Serving {
  Serving.all.first_where(it => it.typed == price.size) else panic("no such size")
}

// The text that should be under each heading.
fn expected_prices(block: Block, menu: Menu, edition: Edition) -> List<(Text, Text)> {
  var cells = Map<Text, List<Text>>()
  for price in block.prices {
    amount = expected_amount(price, menu, edition) else continue
    if block.kind is not :note {
      cells.get_or_insert(serving_of(price).heading, []).push(amount)
    }
  }

  cells.map((heading, amounts) => (heading, amounts.join(" / "))).sorted()
}

pub fn expected_courses(menu: Menu, edition: Edition) -> List<Course> {
  var courses = menu.courses.filter(course => course.editions.has(edition))
  for edit course in courses {
    course.blocks.retain(block => block.editions.has(edition) and is_filled_in(block))
    course.blocks.retain(block => {
      unticked = block.prices.count(price => not price.editions.has(edition))
      block.kind is :note or unticked == 0 or unticked < block.prices.size
    })
  }

  ticked = courses.flat_map(course => course.blocks)
  for edit course in courses {
    course.blocks.retain(block => {
      :set_meal(parts) = block.kind else return true
      parts.all(
        part => part == [] or part.any(pick => expected_dish(pick, ticked, edition) is not none)
      )
    })
  }

  courses.filter(course => course.blocks.any(it => it.kind is not :note or course.name == ""))
}

// A dish whose chosen size is unticked is as good as out of the edition. A size with no name has
// only its own row.
fn expected_dish(pick: Pick, blocks: [Block], edition: Edition) -> Block? {
  included = try blocks.first_where(it => it.id == pick.dish)
  :row(at) = pick.size else return included
  chosen = included.prices.get(at) else return included
  is_sold = chosen.editions.has(edition) or expected_size(pick, included, edition) != ""
  if is_sold { included } else { none }
}

fn is_filled_in(block: Block) -> Bool {
  squeezed(block.name + block.description) != ""
    or (block.kind is not :note
      and block.prices.any(it => it.amount != " " or it.own.any((_, own) => own != " ")))
    or (block.kind is :set_meal(parts) and parts.any(part => part != []))
}

fn codes_on(block: Block, menu: Menu) -> List<Text> {
  menu.marks.filter(mark => block.marks.has(mark.id)).map(mark => mark.code)
}

// What should follow a dish's name in a set meal.
fn expected_size(pick: Pick, included: Block, edition: Edition) -> Text {
  :row(at) = pick.size else return ""
  chosen = serving_of(included.prices.get(at) else return "")
  sold = included.prices.filter(it => it.size != "" and it.editions.has(edition))
  is_sold = sold.any(it => serving_of(it).heading == chosen.heading)
  if chosen is not :plain and is_sold { "({chosen.typed})" } else { "" }
}

// All but the prices, as it's read. Each mark has to come right after the name of its own dish.
fn expect_whole(block: Block, runs: [Run], menu: Menu, edition: Edition, printed: [Block]) {
  var codes = codes_on(block, menu)
  var text = block.name + codes.join("") + block.description, joiner = ""
  if block.kind is :set_meal(parts) {
    for part in parts {
      for pick in part {
        included = expected_dish(pick, printed, edition) else continue
        text += joiner + included.name + expected_size(pick, included, edition)
        text += codes_on(included, menu).join("")
        codes += codes_on(included, menu)
        joiner = "or"
      }

      if joiner != "" { joiner = "with" }
    }
  }

  expect squeezed(runs.filter(run => run.role != :price).map(run => run.text).join(""))
    == squeezed(text)
  expect text_of(runs, :name) == squeezed(block.name)
  expect text_of(runs, :description) == squeezed(block.description)
  expect texts(runs, :mark) == codes
}

// Looks straight up from a price, as far as the nearest course heading.
fn size_above(price: Run, above: [Run]) -> Text {
  heading = above.last_where(
    run => run.role == :course
      or (run.role == :size and run.x < price.right() and price.x < run.right())
  ) else return "EACH"
  if heading.role == :course { return "EACH" }
  expect (heading.right() - price.right()).abs() < 0.001
  heading.text
}

fn expect_legible(drawing: Drawing, width: F64) {
  for at, run in drawing.runs {
    expect run.x > -0.001 and run.right() < width + 0.001 and 0.0 < run.y < F64(drawing.height)
    expect drawing.runs[..at].all(
      other => (other.y - run.y).abs() > 6.0 or other.right() <= run.x or run.right() <= other.x
    )
  }
}

fn expect_column(column: Column, width: F64, menu: Menu, edition: Edition, courses: [Course]) {
  printed = courses.flat_map(course => course.blocks)
  var above = List<Run>()
  for at, entry in column.entries {
    block = printed.first_where(it => it.id == entry.block) else panic("no such block")
    course = courses.first_where(it => it.blocks.has(block)) else panic("no such course")
    is_first = course.blocks[0] == block
    heading = if is_first or at == 0 { squeezed(unicode.upper(course.name)) } else { "" }
    expect text_of(entry.lead.runs, :course) == heading
    expect (text_of(entry.lead.runs, :continued) == "continued") == (heading != "" and not is_first)

    above += entry.lead.runs
    prices = entry.body.runs.filter(run => run.role == :price)
    expect prices.map(price => (size_above(price, above), price.text)).sorted()
      == expected_prices(block, menu, edition)

    // Only a price that was given no size may go without a heading.
    if block.prices.any(
      price => price.size != "" and expected_amount(price, menu, edition) is not none
    ) {
      headings = above[(above.find_last_where(run => run.role == :course) else 0)..]
      expect prices.is_empty() or headings.any(run => run.role == :size)
    }

    expect_whole(block, entry.body.runs, menu, edition, printed)
    expect_legible(entry.lead.above(entry.body), width)
  }
}

fn expect_rules_kept(menu: Menu, edition: Edition) {
  layout = compose(menu, edition)
  (sheet, entries) = (layout.sheet, layout.columns.flat_map(column => column.entries))
  courses = expected_courses(menu, edition)
  expect entries.map(entry => entry.block)
    == courses.flat_map(course => course.blocks.map(it => it.id))
  for column in layout.columns {
    expect_column(column, sheet.column_width(), menu, edition, courses)
    if column.bottom > sheet.foot_top() and not column.entries.is_empty() {
      [entry] = column.entries else panic("several blocks run over the legend")
      expect sheet.margin + entry.lead.height + entry.body.height > sheet.foot_top()
    }
  }

  expect flagged_blocks(too_tall_flags(layout))
    == entries.filter(it => it.top + it.body.height > sheet.foot_top()).map(it => it.block)

  codes = texts(entries.flat_map(entry => entry.body.runs), :mark)
  used = menu.marks.filter(mark => codes.has(mark.code))
  expect texts(sheet.foot.runs, :mark) == used.map(mark => mark.code)
  expect squeezed(sheet.foot.runs.map(run => run.text).join(""))
    == squeezed(used.map(mark => mark.code + mark.meaning).join("") + menu.footer)
  expect_legible(sheet.foot, sheet.width - F64(2 * sheet.margin))
}

test "any menu keeps the rules on paper" (
  seed: u32,
  setup: Setup,
  typeface: Typeface,
  price_style: PriceStyle,
  edition: Edition,
) {
  menu = set_up(Menu { ..random_menu(seed), typeface, price_style }, setup)
  expect_rules_kept(with_chosen_sizes(priced_by_edition(menu, seed), seed), edition)
}

// Each price on the pages, with its block and the heading that it's under.
fn prices_on_paper(menu: Menu, edition: Edition) -> List<(Int, Text, Text)> {
  var found = List<(Int, Text, Text)>()
  for column in compose(menu, edition).columns {
    var above = List<Run>()
    for entry in column.entries {
      above += entry.lead.runs
      for run in entry.body.runs {
        if run.role == :price { found.push((entry.block, size_above(run, above), run.text)) }
      }
    }
  }

  found.sorted()
}

test "however one edition is priced, no price changes in another" (
  seed: u32,
  other_seed: u32,
  changed: Edition,
) {
  menu = priced_by_edition(set_up(random_menu(seed), Setup { text_size: :medium }), seed)
  after = repriced(menu, changed, other_seed)
  for edition in Edition.all {
    expect edition == changed or prices_on_paper(after, edition) == prices_on_paper(menu, edition)
  }
}

test "a block that's too tall pushes no other past the end of a column" {
  (seed, paper) = each((3, Paper.letter_wide), (17, Paper.a5))
  menu = Menu { ..random_menu(u32(seed)), typeface: :typewriter, price_style: :pounds }
  expect_rules_kept(set_up(menu, Setup { paper, columns: 4, text_size: :large }), :dinner)
}

fn with_long_tomato(sentences: Size) -> Menu {
  var menu = set_up(sample_menu(), Setup { paper: :a5, columns: 2, text_size: :large })
  menu.courses[0].blocks[1].description =
    List.filled(sentences, "Slow roasted plum tomatoes with basil oil.").join(" ")
  menu
}

test "a dish that only fits a later page goes to the second, with all that follows it" {
  menu = with_long_tomato(6)
  layout = compose(menu, :lunch)
  expect too_tall_flags(layout) == []
  expect layout.columns_on(0).map(column => column.entries.map(it => it.block))
    == [[sourdough_note], []]
  expect layout.page_of(roasted_tomato) == 1
  expect layout.columns.flat_map(column => column.entries.map(it => it.block))
    == expected_courses(menu, :lunch).flat_map(course => course.blocks.map(it => it.id))
}

test "a dish that fits no page has a column to itself, runs over and is flagged" {
  layout = compose(with_long_tomato(20), :lunch)
  expect too_tall_flags(layout) == [PageFlag { place: :block(roasted_tomato), problem: :too_tall }]
  expect layout.columns.any(column => column.entries.map(it => it.block) == [roasted_tomato])
}

fn buns(count: Size, setup: Setup) -> Layout {
  course = Course { id: 0, name: "Buns", blocks: List.filled_by(count, at => dish(at + 1, "Bun")) }
  var menu = Menu { title: "Café", courses: [course], next_id: count + 1 }
  menu.setups[:lunch] = setup
  compose(menu, :lunch)
}

// A column has 624 points of room on the first page, and 704 on the next. This note takes 648.
test "a block that only fits a later page is on the second, wherever on the first it would fall" {
  (before, after, columns) = (each(0, 1, 2, 28), each(0, 1, 40), each(1, 2, 3))
  var blocks = List.filled_by(before + after, at => dish(at + 1, "Bun"))
  blocks.insert(before, Block { id: 99, kind: :note, description: "Line\n".repeat(54) })
  menu = Menu { title: "Café", courses: [Course { id: 0, blocks }], next_id: 100 }
  layout = compose(set_up(menu, Setup { columns, text_size: :medium }), :lunch)
  expect layout.page_of(99) == 1 and too_tall_flags(layout) == []
  expect not layout.columns_on(layout.page_count() - 1)[0].entries.is_empty()
}

test "an odd dish goes in the first column, and the second is stretched to end beside it" {
  layout = buns(21, Setup { text_size: :medium })
  expect layout.columns.map(column => column.entries.size) == [11, 10]
  expect layout.columns[0].bottom == layout.columns[1].bottom
}

// A column has 704 - 80 points of room. A heading takes 25, and a bun takes 14 and a gap of 7.
test "a second page is begun only when the first is full" {
  expect buns(56, Setup { text_size: :medium }).page_count() == 1
  expect buns(57, Setup { text_size: :medium }).page_count() == 2
  expect buns(57, Setup { text_size: :medium }).page_of(57) == 1
}

test "pages are equally full, so the one with no masthead takes more" {
  columns = buns(80, Setup { text_size: :medium }).columns
  expect columns.map(column => column.entries.size) == [19, 19, 21, 21]
  expect columns.map(column => column.left) == [44.0, 320.0, 44.0, 320.0]
}

test "the type shrinks to save a page, and grows to fill one" {
  expect (buns(57, Setup {}).page_count(), buns(57, Setup {}).sheet.zoom) == (1, 97)
  expect buns(5, Setup {}).sheet.zoom == 130
  expect buns(5, Setup { columns: 3 }).sheet.zoom == 100
}

test "an empty edition is one page with nothing in its columns" {
  expect buns(0, Setup {}).columns.map(column => column.entries.size) == [0, 0]
}

test "narrow paper has only as many columns as suit it" {
  expect buns(9, Setup { paper: :a5, columns: 4 }).columns.map(column => column.entries.size)
    == [5, 4]
}
