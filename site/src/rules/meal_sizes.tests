import json
import ./fixtures { dish, only, small_menu }
import ./saving { read_menu }
import ./shelf { put_back, remove_block }

fn sized(names: [Str]) -> Block { dish(1, "Soup", prices: names.map(name => (name, "5"))) }

// What lunch, dinner and takeout print for that row.
fn by_edition(soup: Block, row: Size) -> List<Text> {
  Edition.all.map(edition => printed_size(soup, :row(row), edition) else "-")
}

test "a size is spelled as it was typed, without extra spaces" {
  soup = sized(["Cup", each("  12   fl\u{a0} oZ ", "\u{200b} 12 fl oZ")])
  expect printed_size(soup, :row(1), :lunch) == "12 fl oZ"
  expect printed_size(soup, :any_size, :lunch) is none
}

test "a size doesn't print where it's unticked, unless another row for it is ticked" {
  var soup = sized(["Cup", "Bowl", " cup"])
  (soup.prices[0].editions, soup.prices[2].editions) = (only([:lunch]), only([:takeout]))
  expect by_edition(soup, 0) == ["Cup", "-", "Cup"]
}

test "a size prints without a price, but not without a name" {
  soup = dish(1, "Soup", prices: [("Cup", ""), (" \u{200b}", "5"), ("Each", "5")])
  expect by_edition(soup, 0) == ["Cup", "Cup", "Cup"]
  expect by_edition(soup, 1) == ["-", "-", "-"]
  expect by_edition(soup, 2) == ["Each", "Each", "Each"]
}

// Duo has a part for each of Tomato's rows, and then one for Chowder's only row.
fn with_each_size(names: [Str]) -> Menu {
  var menu = small_menu()
  change_block(edit menu, 12, it => it.prices = sized(names).prices)
  parts = List.filled_by(names.size, at => List.filled(1, Pick { dish: 12, size: :row(at) }))
  change_block(
    edit menu,
    23,
    it => it.kind = :set_meal(parts + [[Pick { dish: 13, size: :row(0) }]]),
  )
  menu
}

fn duo_sizes(menu: Menu) -> List<Text> {
  duo = menu.block(23) else panic("the set meal has gone")
  duo.picks().map(pick => {
    soup = menu.block(pick.dish) else panic("the soup has gone")
    printed_size(soup, pick.size, :lunch) else "-"
  })
}

test "removing a size moves no other choice, even in a set meal on the shelf" {
  var menu = with_each_size(["Cup", "Mug", "Bowl"])
  (gone, left) = each((0, "- Mug Bowl Bowl"), (1, "Cup - Bowl Bowl"), (2, "Cup Mug - Bowl"))
  if each(true, false) { remove_block(edit menu, 23) }
  remove_size(edit menu, 12, gone)
  put_back(edit menu, 23)
  change_block(edit menu, 12, it => it.prices.push(Price { size: "Vat" }))
  expect duo_sizes(menu).join(" ") == left
  expect read_menu(json.encode(menu)) == menu
}

test "another row for the same size takes over from one that's removed, but a blank one doesn't" {
  var menu = with_each_size(["Cup", "Each", "", "CUP"])
  remove_size(edit menu, 12, 0)
  expect duo_sizes(menu) == ["CUP", "Each", "-", "CUP", "Bowl"]
  remove_size(edit menu, 12, 0)
  change_block(edit menu, 12, it => it.prices[0].size = "Vat")
  expect duo_sizes(menu) == ["CUP", "-", "Vat", "CUP", "Bowl"]
}

test "a size or a dish that has gone meanwhile is left alone" {
  var menu = with_each_size(["Cup", "Bowl"])
  remove_size(edit menu, each(12, 99), 2)
  expect menu == with_each_size(["Cup", "Bowl"])
}

test "a new size doesn't take a row that a file's set meal already mentions" {
  var saved = with_each_size(["Cup", "Bowl"])
  change_block(edit saved, 12, it => it.prices.truncate(1))
  remove_block(edit saved, each(12, 23, 21))
  var menu = read_menu(json.encode(saved)) else panic("it was refused")
  for id in [12, 23] { put_back(edit menu, id) }
  change_block(edit menu, 12, it => it.prices.push(Price { size: "Vat" }))
  expect duo_sizes(menu) == ["Cup", "-", "Bowl"]
}

test "a dish's named sizes are listed in its own order, each once" {
  soup = sized(["Mug", " ", " big  Cup", "Each", "MUG\u{200b}", "Big cup"])
  expect named_sizes(soup) == ["Mug", "big Cup", "Each"] and named_sizes(sized([""])) == []
  expect chosen_name(soup, :row(4)) == "Mug" and chosen_name(soup, :row(1)) is none
}

test "a choice is ignored if its size, dish or part has gone meanwhile" {
  var menu = small_menu()
  (part, id, name) = each((0, 12, "Mug"), (0, 99, "Cup"), (1, 12, "Cup"), (2, 12, "Cup"))
  choose_size(edit menu, 23, part, id, name)
  expect menu == small_menu()
}
