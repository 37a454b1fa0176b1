import ../layout/random_menus { priced_by_edition }
import ../older_saves { without_kinds }
import ../sample { sample_menu }
import ../sample_ids { mill_street_lunch }
import ./editing { add_block, add_course, change_block, duplicate_block, move_block }
import ./fixtures { duo_sizes, only, small_menu, with_each_size }
import ./menu { Block, Edition, Mark, MarkKind, Pick, Price, in_any_size }
import ./shelf { put_back, remove_block, remove_course }

type Id = Int where 10 <= it <= 33
type Place = Int where 0 <= it <= 3

type Step =
  | add(Id)
  | add_course
  | duplicate(Id)
  | move(Id, Place, Place)
  | remove(Id)
  | remove_course(Id)
  | put_back(Id)

fn after(steps: [Step], take menu: Menu) -> Menu {
  for step in steps {
    match step {
      :add(course) => _ = add_block(edit menu, course, :dish)
      :add_course => _ = add_course(edit menu)
      :duplicate(id) => _ = duplicate_block(edit menu, id)
      :move(id, course, position) => move_block(edit menu, id, course, position)
      :remove(id) => remove_block(edit menu, id)
      :remove_course(id) => remove_course(edit menu, id)
      :put_back(id) => put_back(edit menu, id)
    }
  }

  menu
}

test "whatever is done to a menu, it reads back, and no dish is lost" (
  steps: List<Step>,
  seed: u32,
) {
  start = if each(true, false) { small_menu() } else { priced_by_edition(small_menu(), seed) }
  menu = after(steps, start)
  expect read_menu(json.encode(menu)) == menu
  kept = menu.blocks() + menu.shelf.map(shelved => shelved.block)
  expect start.blocks().all(block => kept.has(block))
}

type Digits = Int where 2 <= it <= 18
type Bits = Int where 5 <= it <= 62

test "a menu that opens reads back after any edits, however large its ids" (
  digits: Digits,
  bits: Bits,
  steps: List<Step>,
) {
  next_id = each(10.pow(digits), 2.pow(bits)) - each(0, 1)
  opened = read_menu(json.encode(Menu { ..small_menu(), next_id })) else return
  menu = after(steps, opened)
  expect read_menu(json.encode(menu)) == menu
}

test "other JSON isn't taken for an empty menu" {
  expect read_menu(each("", "[]", `{}`, `{"name": "package"}`)) is none
}

test "a menu whose ids clash, or soon would, is refused" {
  var menu = small_menu()
  clashing = each(12, 10, 30)
  change_block(edit menu, 21, block => block.id = clashing)
  expect read_menu(json.encode(menu)) is none
}

test "a file is refused if a block on its shelf is on its menu too" {
  var menu = small_menu()
  remove_block(edit menu, 21)
  expect read_menu(json.encode(Menu { ..menu, courses: small_menu().courses })) is none
}

test "a file is refused if two marks share their id or their letters, or one has none" {
  var menu = small_menu()
  (id, code) = each((1, "GF"), (2, " v"), (2, " "))
  (menu.marks[1].id, menu.marks[1].code) = (id, code)
  expect read_menu(json.encode(menu)) is none
}

test "a menu still opens if it was saved with unseen characters in its marks" {
  var menu = small_menu()
  menu.marks[1].code = each("V\u{200b}", "\u{200b}")
  expect read_menu(json.encode(menu)) == menu
}

test "a new mark or dish doesn't take an id that a file's blocks already mention" {
  var saved = small_menu()
  if each(true, false) {
    saved.courses[1].blocks[2].marks = [30]
  } else {
    saved.courses[1].blocks[2].kind = :set_meal(in_any_size([[30]]))
  }

  if each(true, false) { remove_block(edit saved, 23) }
  expect read_menu(json.encode(saved)) == Menu { ..saved, next_id: 31 }
}

test "in an older save, a mark is a warning if its meaning begins with Contains" {
  (meaning, kind) = each(
    ("Contains nuts", MarkKind.warning),
    ("CONTAINS EGG", MarkKind.warning),
    (" \u{200b}contains: soy", MarkKind.warning),
    ("May contain nuts", MarkKind.promise),
    ("Never contains nuts", MarkKind.promise),
  )
  saved = json.fill(
    `{"courses": [], "marks": [{"id": 1, "code": "X", "meaning": ?}], "next_id": 2}`,
    meaning,
  )
  expect read_menu(saved)?.marks == [Mark { id: 1, code: "X", meaning, kind }]
}

test "a mark's kind is read back as it was chosen, whatever it means" (kind: MarkKind) {
  var menu = small_menu()
  (menu.marks[0].meaning, menu.marks[0].kind) = (each("Contains nuts", "Vegan"), kind)
  expect read_menu(json.encode(menu)) == menu
}

test "a file is refused if a markup isn't a whole percentage from 0 to 100" {
  saved = `{"courses": [], "setups": [["dinner", {"markup": 100}]], "next_id": 0}`
  expect read_menu(saved)?.setup(:dinner).markup == 100
  expect read_menu(saved.replace("100", each("101", "-5", "7.5"))) is none
}

test "an older save has the same blocks, with each set meal's dishes in any size" {
  var saved = sample_menu()
  change_block(edit saved, mill_street_lunch, meal => meal.marks = [2, 4])
  expect read_menu(without_kinds.utf8_lossy())?.courses == saved.courses
}

test "an older save keeps all of a set meal that's on its shelf" {
  price = `{"size": "Two", "amount": "9", "own": [["lunch", "8"]], "editions": ["lunch"]}`
  meal = `{"id": 2, "kind": {"set_meal": [[3, 4], [], [3]]}, "name": "Duo", "description": "Hot",`
    + `"prices": [`
    + price
    + `], "marks": [5], "editions": ["dinner"]}`
  saved = `{"courses": [], "next_id": 6, "shelf": [{"course": {"id": 1}, "position": 0, "block": `
  expect read_menu(saved + meal + "}]}")?.shelf.first()?.block == Block {
    id: 2,
    kind: :set_meal([[Pick { dish: 3 }, Pick { dish: 4 }], [], [Pick { dish: 3 }]]),
    name: "Duo",
    description: "Hot",
    prices: [
      Price {
        size: "Two",
        amount: "9",
        own: Map.of([Edition.lunch], it => (it, "8")),
        editions: only([:lunch]),
      },
    ],
    marks: [5],
    editions: only([:dinner]),
  }
}

test "a new size doesn't take a row that a file's set meal already mentions" {
  var saved = with_each_size(["Cup", "Bowl"])
  change_block(edit saved, 12, it => it.prices.truncate(1))
  remove_block(edit saved, each(12, 23, 21))
  var menu = read_menu(json.encode(saved)) else panic("it was refused")
  for id in [12, 23] { put_back(edit menu, id) }
  change_block(edit menu, 12, it => it.prices.push(Price { size: "Vat" }))
  expect duo_sizes(menu) == ["Cup", "-", "Bowl"]
}
