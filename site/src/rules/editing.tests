import ./fixtures { outline, small_menu }

test "a new dish has its course's sizes, and no amounts" {
  var menu = small_menu()
  soup = add_block(edit menu, 10, :dish)
  expect menu.block(soup)?.prices == [Price { size: "Cup" }, Price { size: "Bowl" }]
  course = add_course(edit menu)
  first = add_block(edit menu, course, :dish)
  expect menu.block(first)?.prices == [Price {}]
}

test "a copy comes just after its original, and is changed apart from it" {
  var menu = small_menu()
  twin = duplicate_block(edit menu, 21)
  change_block(edit menu, twin, block => block.name = "Tart")
  expect outline(menu.courses)[1] == "Mains: Pie, Tart, Steak, Duo"
}

test "a block moves within its course, or to another" {
  var menu = small_menu()
  move_block(edit menu, 21, 1, 1)
  move_block(edit menu, 12, 1, 9)
  move_block(edit menu, 13, 2, 0)
  expect outline(menu.courses) == ["Soups: With bread, Chowder", "Mains: Steak, Pie, Duo, Tomato"]
}

test "a course moves with its blocks, but not off the end" {
  var menu = small_menu()
  move_course(edit menu, 10, 1)
  move_course(edit menu, 10, 1)
  expect menu.courses == small_menu().courses.reversed()
}
