import json
import random
import ./editions { printed_blocks }
import ./fixtures { duo_sizes, small_menu, with_each_size }
import ./offers { offered }
import ./saving { read_menu }
import ./shelf { put_back, remove_block }

test "removing a size changes no other chosen size, even in a set meal on the shelf" {
  var menu = with_each_size(["Cup", "Mug", "Bowl"])
  (gone, left) = each((0, "- Mug Bowl Bowl"), (1, "Cup - Bowl Bowl"), (2, "Cup Mug - Bowl"))
  if each(true, false) { remove_block(edit menu, 23) }
  remove_size(edit menu, 12, gone)
  put_back(edit menu, 23)
  change_block(edit menu, 12, it => it.prices.push(Price { size: "Vat" }))
  expect duo_sizes(menu).join(" ") == left
  expect read_menu(json.encode(menu)) == menu
}

test "another row for the same size takes over from one that's removed, but a blank one doesn't" {
  var menu = with_each_size(["Cup", "Each", "", "CUP"])
  remove_size(edit menu, 12, 0)
  expect duo_sizes(menu) == ["CUP", "Each", "-", "CUP", "Bowl"]
  remove_size(edit menu, 12, 0)
  change_block(edit menu, 12, it => it.prices[0].size = "Vat")
  expect duo_sizes(menu) == ["CUP", "-", "Vat", "CUP", "Bowl"]
}

test "a size or a dish that has gone meanwhile is left alone" {
  var menu = with_each_size(["Cup", "Bowl"])
  remove_size(edit menu, each(12, 99), 2)
  expect menu == with_each_size(["Cup", "Bowl"])
}

test "choosing a size does nothing if that size, dish or part has gone meanwhile" {
  var menu = small_menu()
  (part, id, name) = each((0, 12, "Mug"), (0, 99, "Cup"), (1, 12, "Cup"), (2, 12, "Cup"))
  choose_size(edit menu, 23, part, id, name)
  expect menu == small_menu()
}

// This model knows a size by its name alone, and every name that's typed is a new one.
test "after any edits, each dish is printed in the size that was last chosen for it" (seed: u32) {
  var rng = random.new(seed), menu = small_menu()
  var model: List<List<(Int, Text?)>> = [[(12, none), (13, none)], [(21, none)]]
  for step in 0..40 {
    (id, part) = ([12, 13, 21][rng.below(3)], rng.below(model.size + 1))
    rows = menu.block(id)?.prices else panic("the dish has gone")
    (row, new_name) = (rng.below(rows.size), "Size {step}")
    name: Text? = if rows[row].size == "" { none } else { rows[row].size }
    is_shelved = rng.below(4) == 0
    match rng.below(7) {
      0 | 1 if part < model.size => {
        wanted = if rng.below(5) == 0 { none } else { name }
        choose_size(edit menu, 23, part, id, wanted)
        model[part] = model[part].map(it => if it.0 == id { (id, wanted) } else { it })
      }
      2 => {
        if part == model.size { model.push([]) }
        others = model[part].filter(it => it.0 != id)
        if others.size < model[part].size {
          model[part] = others
        } else {
          model[part].push((id, none))
        }

        change_block(edit menu, 23, it => set_part(edit it, part, model[part].map(pick => pick.0)))
      }
      3 => change_block(edit menu, id, it => it.prices.push(Price { size: new_name }))
      4 => {
        change_block(edit menu, id, it => it.prices[row].size = copy new_name)
        if name is not none { model = respelled(model, (id, name), new_name) }
      }
      5 if rows.size > 1 => {
        if is_shelved { remove_block(edit menu, 23) }
        remove_size(edit menu, id, row)
        put_back(edit menu, 23)
        model = respelled(model, (id, name), none)
      }
      else => {
        change_block(edit menu, 23, it => drop_empty_parts(edit it))
        model.retain(picks => not picks.is_empty())
      }
    }

    duo = menu.block(23) else panic("the set meal has gone")
    listed = offered(duo, printed_blocks(menu, :lunch), :lunch)
    expect listed.map(offers => offers.map(it => (it.dish.id, it.size)))
      == model.filter(picks => not picks.is_empty())
  }

  expect read_menu(json.encode(menu)) == menu
}

fn respelled(
  model: [List<(Int, Text?)>],
  from: (Int, Text?),
  to: Text?,
) -> List<List<(Int, Text?)>> {
  model.map(picks => picks.map(it => if it == from { (it.0, to) } else { it }))
}
