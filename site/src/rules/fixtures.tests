// A small menu for tests, on which each edition comes out differently.
import ./editing { change_block }
import ./meal_sizes { printed_size }
import ./menu { Block, Course, Edition, Mark, Menu, Pick, Price, in_any_size }

pub fn only(editions: [Edition]) -> Set<Edition> { Set.of(editions) }

pub fn dish(id: Int, name: Str, prices: [(Str, Str)] = [("", "5")]) -> Block {
  Block { id, name, prices: prices.map(((size, amount)) => Price { size, amount }) }
}

pub fn sized(names: [Str]) -> Block { dish(1, "Soup", prices: names.map(name => (name, "5"))) }

pub fn small_menu() -> Menu {
  soups: List<Block> = [
    Block { id: 11, kind: :note, name: "With bread" },
    Block {
      ..dish(12, "Tomato", prices: [("Cup", "4"), ("Bowl", "7")]),
      marks: [1],
      editions: only([:lunch]),
    },
    Block { ..dish(13, "Chowder", prices: [("Bowl", "9.5")]), editions: only([:lunch, :dinner]) },
  ]
  mains: List<Block> = [
    Block { ..dish(21, "Pie"), marks: [3] },
    Block { ..dish(22, "Steak"), marks: [3, 2], editions: only([:dinner]) },
    Block {
      ..dish(23, "Duo"),
      kind: :set_meal(in_any_size([[12, 13], [21]])),
      editions: only([:lunch]),
    },
  ]
  Menu {
    courses: [
      Course { id: 10, name: "Soups", blocks: soups },
      Course { id: 20, name: "Mains", blocks: mains },
    ],
    marks: [
      Mark { id: 1, code: "V", meaning: "Vegetarian" },
      Mark { id: 2, code: "GF", meaning: "Gluten free" },
      Mark { id: 3, code: "N", meaning: "Nuts", kind: :warning },
    ],
    next_id: 30,
  }
}

// Duo has a part for each of Tomato's rows, and then one for Chowder's only row.
pub fn with_each_size(names: [Str]) -> Menu {
  var menu = small_menu()
  change_block(edit menu, 12, it => it.prices = sized(names).prices)
  parts = List.filled_by(names.size, at => List.filled(1, Pick { dish: 12, size: :row(at) }))
  change_block(
    edit menu,
    23,
    it => it.kind = :set_meal(parts + [[Pick { dish: 13, size: :row(0) }]]),
  )
  menu
}

// The size that Duo prints at lunch for each of its dishes.
pub fn duo_sizes(menu: Menu) -> List<Text> {
  duo = menu.block(23) else panic("the set meal has gone")
  duo.picks().map(pick => {
    soup = menu.block(pick.dish) else panic("the soup has gone")
    printed_size(soup, pick.size, :lunch) else "-"
  })
}

// Each course as a line, such as "Soups: Tomato, Chowder".
pub fn outline(courses: [Course]) -> List<Text> {
  courses.map(course => "{course.name}: {course.blocks.map(block => block.name).join(", ")}")
}
