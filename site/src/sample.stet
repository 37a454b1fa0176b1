// The menu that a first visit opens with.
import ./rules/design { Setup }
import ./rules/menu { Block, Course, Edition, Mark, Menu, Price, in_any_size }

const vegetarian = Mark { id: 1, code: "V", meaning: "Vegetarian" }
const vegan = Mark { id: 2, code: "VG", meaning: "Vegan" }
const gluten_free = Mark { id: 3, code: "GF", meaning: "Gluten free" }
const nuts = Mark { id: 4, code: "N", meaning: "Contains nuts", kind: :warning }
const shellfish = Mark { id: 5, code: "SH", meaning: "Contains shellfish", kind: :warning }

const all_day = Set.of(Edition.all)
const daytime = Set.of([Edition.lunch, :takeout])
const dining_in = Set.of([Edition.lunch, :dinner])
const evening = Set.of([Edition.dinner])
const to_go = Set.of([Edition.takeout])

pub fn blank_menu() -> Menu {
  Menu {
    title: "My Café",
    courses: [Course { id: 10, name: "Starters" }, Course { id: 11, name: "Mains" }],
    marks: [vegetarian, vegan, gluten_free, nuts, shellfish],
    next_id: 12,
  }
}

pub fn sample_menu() -> Menu {
  var menu = Menu {
    ..blank_menu(),
    title: "The Larch Café",
    tagline: "Seasonal cooking on Mill Street",
    footer: "14 Mill Street · 555 0142 · Please tell us about any allergy before you order",
    courses: [
      soups(), salads(), sandwiches(), mains(), set_meals(), sweets(), drinks(), how_to_order(),
    ],
    next_id: 100,
  }

  menu.setups[:lunch] = Setup { hours: "daily from 11 until 3" }
  menu.setups[:dinner] = Setup { hours: "Wednesday to Saturday, from 5" }
  menu.setups[:takeout] = Setup { hours: "all day", paper: :letter_wide, columns: 3 }
  menu
}

fn at(amount: Str) -> List<Price> { [Price { amount }] }

fn by_size(prices: [(Str, Str)]) -> List<Price> {
  prices.map(((size, amount)) => Price { size, amount })
}

fn dish(
  id: Int,
  name: Str,
  description: Str,
  prices: [Price],
  marks: [Mark],
  editions: Set<Edition>,
) -> Block {
  Block { id, name, description, prices, marks: marks.map(mark => mark.id), editions }
}

fn cup_and_bowl(cup: Str, bowl: Str) -> List<Price> { by_size([("Cup", cup), ("Bowl", bowl)]) }

fn soups() -> Course {
  blocks: List<Block> = [
    Block { id: 21, kind: :note, description: "All come with our own sourdough" },
    dish(
      22,
      "Roasted Tomato",
      "Basil oil and cracked pepper",
      cup_and_bowl("5", "8"),
      [vegan],
      all_day,
    ),
    dish(
      23,
      "Clam Chowder",
      "Smoked bacon, new potatoes, thyme",
      cup_and_bowl("6.50", "10.50"),
      [shellfish],
      dining_in,
    ),
    dish(
      24,
      "French Onion",
      "Baked under a lid of Gruyère",
      by_size([("Bowl", "11")]),
      [],
      dining_in,
    ),
    dish(
      25,
      "Red Lentil",
      "Lemon, cumin and crisp shallots",
      cup_and_bowl("5", "8.50"),
      [vegan],
      daytime,
    ),
  ]
  Course { id: 20, name: "Soups", blocks }
}

fn salads() -> Course {
  prices = by_size([("Half", "8"), ("Whole", "13.50")])
  blocks: List<Block> = [
    dish(
      31,
      "Beet & Walnut",
      "Goat cheese, watercress, sherry dressing",
      prices,
      [vegetarian, gluten_free, nuts],
      all_day,
    ),
    dish(32, "Little Gem Caesar", "White anchovy, Parmesan, rye crumbs", prices, [], all_day),
  ]
  Course { id: 30, name: "Salads", blocks }
}

fn sandwiches() -> Course {
  blocks: List<Block> = [
    dish(
      41,
      "Grilled Cheese",
      "Aged cheddar, leeks and apple chutney",
      at("10"),
      [vegetarian],
      all_day,
    ),
    dish(
      42,
      "Tarragon Chicken",
      "Celery, grapes and lettuce on a soft roll",
      at("12.50"),
      [],
      all_day,
    ),
    dish(
      43,
      "Smoked Trout",
      "Horseradish cream and pickled cucumber on dark rye",
      at("13"),
      [],
      all_day,
    ),
  ]
  Course { id: 40, name: "Sandwiches", editions: daytime, blocks }
}

fn mains() -> Course {
  blocks: List<Block> = [
    dish(
      51,
      "Mushroom Risotto",
      "Chanterelles, brown butter and sage",
      at("21"),
      [vegetarian, gluten_free],
      evening,
    ),
    dish(
      52,
      "Roast Chicken",
      "Half a bird, with bread sauce, charred greens and the juices from the pan",
      at("24"),
      [],
      evening,
    ),
    dish(53, "Braised Short Rib", "Celeriac mash and gremolata", at("28"), [gluten_free], evening),
    dish(
      54,
      "Today’s Catch",
      "Grilled whole, with fennel and capers",
      at("MP"),
      [gluten_free],
      evening,
    ),
  ]
  Course { id: 50, name: "Mains", blocks }
}

fn set_meals() -> Course {
  lunch = dish(61, "The Mill Street Lunch", "A cup of soup and a sandwich", at("14"), [], daytime)
  supper = dish(62, "Three-Course Supper", "For tables seated before 7", at("34"), [], evening)
  blocks: List<Block> = [
    Block { ..lunch, kind: :set_meal(in_any_size([[22, 25], [41]])) },
    Block { ..supper, kind: :set_meal(in_any_size([[22, 32], [51, 52], [71]])) },
  ]
  Course { id: 60, name: "Set Meals", blocks }
}

fn sweets() -> Course {
  blocks: List<Block> = [
    dish(
      71,
      "Pear & Almond Tart",
      "Warm, with crème fraîche",
      at("7.50"),
      [vegetarian, nuts],
      all_day,
    ),
    dish(
      72,
      "Chocolate Pot",
      "Sea salt and olive oil",
      at("7"),
      [vegetarian, gluten_free],
      all_day,
    ),
  ]
  Course { id: 70, name: "Sweets", blocks }
}

fn drinks() -> Course {
  blocks: List<Block> = [
    dish(81, "Filter Coffee", "", by_size([("Small", "3"), ("Large", "3.75")]), [], all_day),
    dish(
      82,
      "Latte",
      "Oat milk at no extra charge",
      by_size([("Small", "4.25"), ("Large", "5")]),
      [],
      daytime,
    ),
    dish(83, "Cortado", "", by_size([("Small", "4")]), [], all_day),
    dish(84, "Rhubarb Lemonade", "", by_size([("Large", "4.50")]), [], all_day),
    dish(
      85,
      "House Red",
      "Gamay, from the Loire",
      by_size([("Glass", "9"), ("Bottle", "34")]),
      [],
      evening,
    ),
    dish(
      86,
      "House White",
      "Albariño, from Galicia",
      by_size([("Glass", "10"), ("Bottle", "38")]),
      [],
      evening,
    ),
  ]
  Course { id: 80, name: "Drinks", blocks }
}

fn how_to_order() -> Course {
  description = "Ring 555 0142, and it will be ready in fifteen minutes."
  Course {
    id: 10,
    blocks: [Block { id: 11, kind: :note, name: "Order ahead", description, editions: to_go }],
  }
}
