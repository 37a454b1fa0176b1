import ./editions { printed_blocks }
import ./fixtures { small_menu }
import ./menu { in_any_size }

test "a set meal lists its dishes in its own order, and not the menu's" {
  meal = Block { id: 29, kind: :set_meal(in_any_size([[21, 13], [22], [13, 22, 12]])) }
  listed = offered(meal, printed_blocks(small_menu(), :lunch), :lunch)
  expect listed.map(part => part.map(it => it.dish.name).join("/"))
    == ["Pie/Chowder", "Chowder/Tomato"]
}
