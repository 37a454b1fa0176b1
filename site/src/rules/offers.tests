import ./editing { change_block }
import ./editions { printed_blocks }
import ./fixtures { only, small_menu, with_each_size }
import ./menu { in_any_size }

test "a set meal lists its dishes in its own order, and not the menu's" {
  meal = Block { id: 29, kind: :set_meal(in_any_size([[21, 13], [22], [13, 22, 12]])) }
  listed = offered(meal, printed_blocks(small_menu(), :lunch), :lunch)
  expect listed.map(part => part.map(it => it.dish.name).join("/"))
    == ["Pie/Chowder", "Chowder/Tomato"]
}

test "a part offers a dish unless every row of its chosen size is unticked" {
  var menu = with_each_size(["Cup", "Bowl", "cup", "", "Mug", " "])
  change_block(edit menu, 12, it => {
    for row in [0, 1, 3] { it.prices[row].editions = only([:dinner]) }
    it.prices[4].amount = ""
  })

  duo = menu.block(23) else panic("the set meal has gone")
  expect offered(duo, printed_blocks(menu, :lunch), :lunch).map(offers => offers[0].size else "-")
    == ["Cup", "cup", "Mug", "-", "Bowl"]
  expect not printed_blocks(menu, :lunch).has(duo)
}
