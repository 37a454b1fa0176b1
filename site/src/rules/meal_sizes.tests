import json
import random
import ./editions { printed_blocks }
import ./fixtures { dish, only, small_menu }
import ./offers { offered }
import ./saving { read_menu }
import ./set_meals { drop_empty_parts, set_part }
import ./shelf { put_back, remove_block }

fn sized(names: [Str]) -> Block { dish(1, "Soup", prices: names.map(name => (name, "5"))) }

// What lunch, dinner and takeout print for that row.
fn by_edition(soup: Block, row: Size) -> List<Text> {
  Edition.all.map(edition => printed_size(soup, :row(row), edition) else "-")
}

test "a size is spelled as it was typed, without extra spaces" {
  soup = sized(["Cup", each("  12   fl\u{a0} oZ ", "\u{200b} 12 fl oZ")])
  expect printed_size(soup, :row(1), :lunch) == "12 fl oZ"
  expect printed_size(soup, :any_size, :lunch) is none
}

test "a size doesn't print where it's unticked, unless another row for it is ticked" {
  var soup = sized(["Cup", "Bowl", " cup"])
  (soup.prices[0].editions, soup.prices[2].editions) = (only([:lunch]), only([:takeout]))
  expect by_edition(soup, 0) == ["Cup", "-", "Cup"]
}

test "a size prints without a price, but not without a name" {
  soup = dish(1, "Soup", prices: [("Cup", ""), (" \u{200b}", "5"), ("Each", "5")])
  expect by_edition(soup, 0) == ["Cup", "Cup", "Cup"]
  expect by_edition(soup, 1) == ["-", "-", "-"]
  expect by_edition(soup, 2) == ["Each", "Each", "Each"]
}

// Duo has a part for each of Tomato's rows, and then one for Chowder's only row.
fn with_each_size(names: [Str]) -> Menu {
  var menu = small_menu()
  change_block(edit menu, 12, it => it.prices = sized(names).prices)
  parts = List.filled_by(names.size, at => List.filled(1, Pick { dish: 12, size: :row(at) }))
  change_block(
    edit menu,
    23,
    it => it.kind = :set_meal(parts + [[Pick { dish: 13, size: :row(0) }]]),
  )
  menu
}

fn duo_sizes(menu: Menu) -> List<Text> {
  duo = menu.block(23) else panic("the set meal has gone")
  duo.picks().map(pick => {
    soup = menu.block(pick.dish) else panic("the soup has gone")
    printed_size(soup, pick.size, :lunch) else "-"
  })
}

test "a part offers a dish unless every row of its chosen size is unticked" {
  var menu = with_each_size(["Cup", "Bowl", "cup", "", "Mug", " "])
  change_block(edit menu, 12, it => {
    for row in [0, 1, 3] { it.prices[row].editions = only([:dinner]) }
    it.prices[4].amount = ""
  })

  duo = menu.block(23) else panic("the set meal has gone")
  expect offered(duo, printed_blocks(menu, :lunch), :lunch).map(offers => offers[0].size else "-")
    == ["Cup", "cup", "Mug", "-", "Bowl"]
  expect not printed_blocks(menu, :lunch).has(duo)
}

test "removing a size changes no other chosen size, even in a set meal on the shelf" {
  var menu = with_each_size(["Cup", "Mug", "Bowl"])
  (gone, left) = each((0, "- Mug Bowl Bowl"), (1, "Cup - Bowl Bowl"), (2, "Cup Mug - Bowl"))
  if each(true, false) { remove_block(edit menu, 23) }
  remove_size(edit menu, 12, gone)
  put_back(edit menu, 23)
  change_block(edit menu, 12, it => it.prices.push(Price { size: "Vat" }))
  expect duo_sizes(menu).join(" ") == left
  expect read_menu(json.encode(menu)) == menu
}

test "another row for the same size takes over from one that's removed, but a blank one doesn't" {
  var menu = with_each_size(["Cup", "Each", "", "CUP"])
  remove_size(edit menu, 12, 0)
  expect duo_sizes(menu) == ["CUP", "Each", "-", "CUP", "Bowl"]
  remove_size(edit menu, 12, 0)
  change_block(edit menu, 12, it => it.prices[0].size = "Vat")
  expect duo_sizes(menu) == ["CUP", "-", "Vat", "CUP", "Bowl"]
}

test "a size or a dish that has gone meanwhile is left alone" {
  var menu = with_each_size(["Cup", "Bowl"])
  remove_size(edit menu, each(12, 99), 2)
  expect menu == with_each_size(["Cup", "Bowl"])
}

test "a new size doesn't take a row that a file's set meal already mentions" {
  var saved = with_each_size(["Cup", "Bowl"])
  change_block(edit saved, 12, it => it.prices.truncate(1))
  remove_block(edit saved, each(12, 23, 21))
  var menu = read_menu(json.encode(saved)) else panic("it was refused")
  for id in [12, 23] { put_back(edit menu, id) }
  change_block(edit menu, 12, it => it.prices.push(Price { size: "Vat" }))
  expect duo_sizes(menu) == ["Cup", "-", "Bowl"]
}

test "a dish's named sizes are listed in its own order, each once" {
  soup = sized(["Mug", " ", " big  Cup", "Each", "MUG\u{200b}", "Big cup"])
  expect named_sizes(soup) == ["Mug", "big Cup", "Each"] and named_sizes(sized([""])) == []
  expect chosen_name(soup, :row(4)) == "Mug" and chosen_name(soup, :row(1)) is none
}

test "choosing a size does nothing if that size, dish or part has gone meanwhile" {
  var menu = small_menu()
  (part, id, name) = each((0, 12, "Mug"), (0, 99, "Cup"), (1, 12, "Cup"), (2, 12, "Cup"))
  choose_size(edit menu, 23, part, id, name)
  expect menu == small_menu()
}

// This model knows a size by its name alone, and every name that's typed is a new one.
test "after any edits, each dish is printed in the size that was last chosen for it" (seed: u32) {
  var rng = random.new(seed), menu = small_menu()
  var model: List<List<(Int, Text?)>> = [[(12, none), (13, none)], [(21, none)]]
  for step in 0..40 {
    (id, part) = ([12, 13, 21][rng.below(3)], rng.below(model.size + 1))
    rows = menu.block(id)?.prices else panic("the dish has gone")
    (row, new_name) = (rng.below(rows.size), "Size {step}")
    name: Text? = if rows[row].size == "" { none } else { rows[row].size }
    is_shelved = rng.below(4) == 0
    match rng.below(7) {
      0 | 1 if part < model.size => {
        wanted = if rng.below(5) == 0 { none } else { name }
        choose_size(edit menu, 23, part, id, wanted)
        model[part] = model[part].map(it => if it.0 == id { (id, wanted) } else { it })
      }
      2 => {
        if part == model.size { model.push([]) }
        others = model[part].filter(it => it.0 != id)
        if others.size < model[part].size {
          model[part] = others
        } else {
          model[part].push((id, none))
        }

        change_block(edit menu, 23, it => set_part(edit it, part, model[part].map(pick => pick.0)))
      }
      3 => change_block(edit menu, id, it => it.prices.push(Price { size: new_name }))
      4 => {
        change_block(edit menu, id, it => it.prices[row].size = copy new_name)
        if name is not none { model = respelled(model, (id, name), new_name) }
      }
      5 if rows.size > 1 => {
        if is_shelved { remove_block(edit menu, 23) }
        remove_size(edit menu, id, row)
        put_back(edit menu, 23)
        model = respelled(model, (id, name), none)
      }
      else => {
        change_block(edit menu, 23, it => drop_empty_parts(edit it))
        model.retain(picks => not picks.is_empty())
      }
    }

    duo = menu.block(23) else panic("the set meal has gone")
    listed = offered(duo, printed_blocks(menu, :lunch), :lunch)
    expect listed.map(offers => offers.map(it => (it.dish.id, it.size)))
      == model.filter(picks => not picks.is_empty())
  }

  expect read_menu(json.encode(menu)) == menu
}

fn respelled(
  model: [List<(Int, Text?)>],
  from: (Int, Text?),
  to: Text?,
) -> List<List<(Int, Text?)>> {
  model.map(picks => picks.map(it => if it == from { (it.0, to) } else { it }))
}
