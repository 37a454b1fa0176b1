// These read the finished pages as a guest would, by where things are, and compare what they find
// with the menu.
import ../rules/design { Setup, Typeface }
import ../rules/fixtures { dish, small_menu }
import ../rules/menu { Block, Price }
import ./drawing { Role, Run }

type Serving = each | cup | bowl | half | whole
type WordCount = Int where 0 <= it <= 12
type MarkId = Int where 1 <= it <= 3

data Recipe {
  servings: Set<Serving>,
  words: WordCount,
  marks: List<MarkId>,
  is_at_lunch: Bool,
  is_note: Bool,
}

// Each price names its own size, so that a test can tell what it should be under.
fn block_from(recipe: Recipe, id: Int) -> Block {
  Block {
    id,
    kind: if recipe.is_note { :note } else { :dish },
    name: "Dish{id}",
    description: "tasty ".repeat(recipe.words),
    prices: Serving.all
      .filter(it => recipe.servings.has(it))
      .map(it => Price { size: if it == :each { "" } else { it.name }, amount: it.name }),
    marks: recipe.marks.map(mark => Int(mark)),
    editions: if recipe.is_at_lunch { Set.of(Edition.all) } else { Set.of([Edition.dinner]) },
  }
}

fn menu_from(courses: [(Bool, List<Recipe>)], setup: Setup, typeface: Typeface) -> Menu {
  var menu = Menu { ..small_menu(), title: "Café", courses: [], typeface }
  for edition in Edition.all { menu.setups[edition] = Setup { ..setup, hours: "" } }
  for at, (is_nameless, recipes) in courses {
    blocks = List.filled_by(recipes.size, n => block_from(recipes[n], 1000 * (at + 1) + n))
    menu.courses.push(Course { id: at, name: if is_nameless { "" } else { "Course" }, blocks })
  }

  menu
}

fn runs_of(column: Column) -> List<Run> {
  column.entries.flat_map(entry => entry.lead.runs + entry.body.runs)
}

fn texts(runs: [Run], role: Role) -> List<Text> {
  runs.filter(run => run.role == role).map(run => run.text)
}

// Looks straight up from each price, as far as the nearest course heading.
fn expect_prices_under_their_sizes(column: Column) {
  runs = runs_of(column)
  for at, price in runs {
    if price.role != :price { continue }
    above = runs[..at].last_where(
      run => run.role == :course
        or (run.role == :size and run.x < price.right() and price.x < run.right())
    )
    if above is some(heading) and heading.role == :size {
      expect heading.text == price.text.upper_ascii()
      expect (heading.right() - price.right()).abs() < 0.001
    } else {
      expect price.text == "each"
    }
  }
}

fn expect_whole(block: Block, runs: [Run]) {
  expect texts(runs, :name).join("") == block.name
  expect texts(runs, :description).join(" ") == block.description.trim()
  expect texts(runs, :price).sorted()
    == if block.kind == :note { [] } else { block.prices.map(price => price.amount).sorted() }
  expect texts(runs, :mark).size == Set.of(block.marks).size
}

test "any menu keeps the rules on paper" (
  courses: List<(Bool, List<Recipe>)>,
  setup: Setup,
  typeface: Typeface,
  edition: Edition,
) {
  menu = menu_from(courses, setup, typeface)
  layout = compose(menu, edition)
  for column in layout.columns {
    expect_prices_under_their_sizes(column)
    expect column.bottom <= layout.sheet.foot_top() or column.entries.size == 1
    expect runs_of(column)
      .all(run => run.x > -0.001 and run.right() < layout.sheet.column_width() + 0.001)
    for entry in column.entries {
      expect_whole(menu.block(entry.block) else panic("no such block"), entry.body.runs)
    }
  }

  used = texts(layout.columns.flat_map(runs_of), :mark)
  expect texts(layout.sheet.foot.runs, :mark)
    == menu.marks.map(mark => mark.code).filter(code => used.has(code))
}

fn buns(count: Size, setup: Setup) -> Layout {
  course = Course { id: 0, name: "Buns", blocks: List.filled_by(count, at => dish(at + 1, "Bun")) }
  var menu = Menu { title: "Café", courses: [course], next_id: count + 1 }
  menu.setups[:lunch] = setup
  compose(menu, :lunch)
}

test "an odd dish goes in the first column, and the second is stretched to end beside it" {
  layout = buns(21, Setup { text_size: :medium })
  expect layout.columns.map(column => column.entries.size) == [11, 10]
  expect layout.columns[0].bottom == layout.columns[1].bottom
}

// A column has 704 - 80 points of room. A heading takes 25, and a bun takes 14 and a gap of 7.
test "a second page is begun only when the first is full" {
  expect buns(56, Setup { text_size: :medium }).page_count() == 1
  expect buns(57, Setup { text_size: :medium }).page_count() == 2
  expect buns(57, Setup { text_size: :medium }).page_of(57) == 1
}

test "pages are equally full, so the one with no masthead takes more" {
  columns = buns(80, Setup { text_size: :medium }).columns
  expect columns.map(column => column.entries.size) == [19, 19, 21, 21]
  expect columns.map(column => column.left) == [44.0, 320.0, 44.0, 320.0]
}

test "the type shrinks to save a page, and grows to fill one" {
  expect (buns(57, Setup {}).page_count(), buns(57, Setup {}).sheet.zoom) == (1, 97)
  expect buns(5, Setup {}).sheet.zoom == 130
  expect buns(5, Setup { columns: 3 }).sheet.zoom == 100
}

test "an empty edition is one page with nothing in its columns" {
  expect buns(0, Setup {}).columns.map(column => column.entries.size) == [0, 0]
}
