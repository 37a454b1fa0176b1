import ./editions { printed_blocks }
import ./fixtures { only, outline, small_menu }
import ./set_meals { Reason, offered }

fn duo(menu: Menu) -> Block { menu.block(23) else panic("the set meal has gone") }

fn duo_flags(menu: Menu) -> List<(Int, Reason)> {
  flags_on(duo(menu), menu).map(flag => (flag.dish, flag.reason))
}

fn duo_at_lunch(menu: Menu) -> List<Text> {
  offered(duo(menu), printed_blocks(menu, :lunch))
    .map(choice => choice.map(it => it.name).join("/"))
}

test "removing a dish flags its set meal, until the dish is put back" {
  var menu = small_menu()
  expect duo_flags(menu) == [] and duo_at_lunch(menu) == ["Tomato/Chowder", "Pie"]
  remove_block(edit menu, 12)
  expect duo_flags(menu) == [(12, :removed)] and duo_at_lunch(menu) == ["Chowder", "Pie"]
  put_back(edit menu, 12)
  put_back(edit menu, 12)
  expect menu == small_menu()
}

test "the flag stays when the dish is deleted for good" {
  var menu = small_menu()
  remove_block(edit menu, 21)
  delete_for_good(edit menu, 21)
  expect menu.shelf == [] and duo_flags(menu) == [(21, :removed)]
  expect duo_at_lunch(menu) == ["Tomato/Chowder"]
}

test "a dish is flagged in each edition that has the set meal without it" {
  var menu = small_menu()
  menu.courses[1].blocks[2].editions = only([:dinner, :takeout])
  expect duo_flags(menu) == [(12, :left_out([:dinner, :takeout])), (13, :left_out([:takeout]))]
}

test "removing a course shelves its dishes, and putting one back brings the course too" {
  var menu = small_menu()
  remove_course(edit menu, 10)
  expect duo_flags(menu) == [(12, :removed), (13, :removed)]
  put_back(edit menu, 13)
  expect outline(menu.courses) == ["Mains: Pie, Steak, Duo", "Soups: Chowder"]
}

test "a block that was never filled in isn't shelved" {
  var menu = small_menu()
  menu.courses[0].blocks.push(Block { id: 14 })
  remove_block(edit menu, 14)
  expect menu == small_menu()
}
