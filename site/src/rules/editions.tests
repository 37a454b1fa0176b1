import ./fixtures { only, outline, small_menu }
import ./menu { in_any_size }

fn codes(menu: Menu, edition: Edition) -> List<Text> {
  legend(menu, edition).map(mark => mark.code)
}

test "each edition has its own dishes, in the menu's order" {
  expect outline(printed_courses(small_menu(), :lunch))
    == ["Soups: With bread, Tomato, Chowder", "Mains: Pie, Duo"]
  expect outline(printed_courses(small_menu(), :dinner))
    == ["Soups: With bread, Chowder", "Mains: Pie, Steak"]
}

test "a course with only a note left disappears, and takes the note with it" {
  expect outline(printed_courses(small_menu(), :takeout)) == ["Mains: Pie"]
}

test "a note under no heading stands by itself" {
  var menu = small_menu()
  menu.courses[0].name = " "
  expect outline(printed_courses(menu, :takeout)) == [" : With bread", "Mains: Pie"]
}

test "a dish that was never filled in doesn't bring its course back" {
  var menu = small_menu()
  menu.courses[0].blocks.push(Block { id: 14, marks: [1] })
  expect outline(printed_courses(menu, :takeout)) == ["Mains: Pie"]
  expect codes(menu, :takeout) == ["N"]
}

test "a legend has each mark of its edition once, in the menu's order" {
  expect codes(small_menu(), :lunch) == ["V", "N"]
  expect codes(small_menu(), :dinner) == ["GF", "N"]
}

test "leaving a course out of an edition leaves out its dishes and their marks" {
  var menu = small_menu()
  menu.courses[0].editions = only([:dinner])
  expect outline(printed_courses(menu, :lunch)) == ["Mains: Pie"]
  expect codes(menu, :lunch) == ["N"]
}

test "a set meal that's left out doesn't keep its course's note on the menu" {
  var menu = small_menu()
  menu.courses[0].blocks.push(Block {
    id: 14,
    name: "Grill",
    kind: :set_meal(in_any_size([[21], [22]])),
  })

  expect outline(printed_courses(menu, :takeout)) == ["Mains: Pie"]
  expect outline(printed_courses(menu, :dinner))[0] == "Soups: With bread, Chowder, Grill"
}

test "a dish with all its sizes unticked takes its course, its marks and its set meal with it" {
  var menu = small_menu()
  menu.courses[0].blocks[2].prices[0].editions = only([:dinner])
  menu.courses[0].blocks[1].prices[0].editions = only([:dinner])
  expect outline(printed_courses(menu, :lunch)) == ["Soups: With bread, Tomato", "Mains: Pie, Duo"]
  menu.courses[0].blocks[1].prices[1].editions = only([:dinner])
  expect outline(printed_courses(menu, :lunch)) == ["Mains: Pie"] and codes(menu, :lunch) == ["N"]
}

test "a dish that has no sizes to untick is still printed" {
  var menu = small_menu()
  menu.courses[1].blocks[0].prices = []
  expect outline(printed_courses(menu, :takeout)) == ["Mains: Pie"]
}
