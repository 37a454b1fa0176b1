// Menus of 200 dishes, as a file would have them.

export function largeMenu(paper) {
  const dish = (id) => ({
    id,
    name: `Dish number ${id}`,
    description: "Slowly cooked with herbs, ".repeat(id % 4),
    prices: [{ size: "Cup", amount: "5" }, { size: "Bowl", amount: "8.5" }],
  })
  const course = (id) => ({
    id,
    name: `Course ${id}`,
    blocks: Array.from({ length: 10 }, (_, at) => dish(100 + id * 10 + at)),
  })
  const courses = Array.from({ length: 20 }, (_, id) => course(id))
  return { title: paper, courses, setups: [["lunch", { paper }]], next_id: 1000 }
}

// Every dish has four sizes, one of them at the longest price that can be typed.
export function pricedByEdition(menu) {
  const prices = [
    { size: "Cup", amount: "5", editions: ["lunch", "takeout"] },
    { size: "Mug", own: [["dinner", "7.1"]] },
    { size: "Bowl", amount: "8.5", own: [["takeout", "9"]] },
    { size: "Vat", amount: "9999999999999999" },
  ]
  for (const course of menu.courses) for (const dish of course.blocks) dish.prices = prices
  const setups = [["dinner", { markup: 100 }], ["takeout", { markup: 1, step: "whole" }]]
  return { ...menu, setups }
}

// Each course gets a set meal that has all ten of its dishes in a bowl, two to a part.
export function withSetMeals(menu) {
  for (const course of menu.courses) {
    const picks = course.blocks.map((dish) => ({ dish: dish.id, size: { row: 1 } }))
    const kind = { set_meal: Array.from({ length: 5 }, (_, at) => picks.slice(2 * at, 2 * at + 2)) }
    course.blocks.push({ stet_version: 2, id: 500 + course.id, kind, name: "Feast", prices: [{ amount: "30" }] })
  }
  return menu
}

// Every name and description is one word, as long as its field allows.
export function withLongestWords(menu) {
  for (const dish of menu.courses.flatMap((course) => course.blocks)) {
    Object.assign(dish, { name: "N".repeat(100), description: "d".repeat(600) })
  }
  return menu
}

// As an older version would have saved it, after the first course's top dish went 2,000 times.
export function withLargeShelf(menu) {
  const course = { ...menu.courses[0], blocks: [] }
  const shelved = (id) => ({ block: { id, name: `Special ${id}` }, course, position: 0 })
  const shelf = Array.from({ length: 2000 }, (_, age) => shelved(2999 - age))
  return { ...menu, shelf, next_id: 3000 }
}
