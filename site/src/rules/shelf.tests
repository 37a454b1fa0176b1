import json
import sim
import ./editing {
  add_block, add_course, change_block, change_course, duplicate_block, move_block, move_course,
}
import ./editions { printed_blocks }
import ./fixtures { dish, only, outline, small_menu }
import ./meal_flags { Absence }
import ./menu { Edition }
import ./offers { offered }
import ./saving { read_menu }

fn duo(menu: Menu) -> Block { menu.block(23) else panic("the set meal has gone") }

fn duo_flags(menu: Menu) -> List<(Int, Absence)> {
  missing_dishes(duo(menu), menu).map(it => (it.dish, it.absence))
}

fn duo_at_lunch(menu: Menu) -> List<Text> {
  offered(duo(menu), printed_blocks(menu, :lunch), :lunch)
    .map(part => part.map(it => it.dish.name).join("/"))
}

test "removing a dish flags its set meal, until the dish is put back" {
  var menu = small_menu()
  expect duo_flags(menu) == [] and duo_at_lunch(menu) == ["Tomato/Chowder", "Pie"]
  remove_block(edit menu, 12)
  expect duo_flags(menu) == [(12, :removed)] and duo_at_lunch(menu) == ["Chowder", "Pie"]
  put_back(edit menu, 12)
  put_back(edit menu, 12)
  expect menu == small_menu()
}

test "the flag stays when the dish is deleted for good" {
  var menu = small_menu()
  remove_block(edit menu, 21)
  delete_for_good(edit menu, 21)
  expect menu.shelf == [] and duo_flags(menu) == [(21, :removed)]
  expect duo_at_lunch(menu) == ["Tomato/Chowder"]
}

test "a dish is flagged in each edition that has the set meal without it" {
  var menu = small_menu()
  menu.courses[1].blocks[2].editions = only([:dinner, :takeout])
  expect duo_flags(menu) == [(12, :not_in([:dinner, :takeout])), (13, :not_in([:takeout]))]
}

test "removing a course shelves its dishes, and putting one back brings the course too" {
  var menu = small_menu()
  remove_course(edit menu, 10)
  expect duo_flags(menu) == [(12, :removed), (13, :removed)]
  put_back(edit menu, 13)
  expect outline(menu.courses) == ["Soups: Chowder", "Mains: Pie, Steak, Duo"]
}

test "a course comes back as it was removed, even with a dish that left before it changed" {
  var menu = small_menu()
  remove_block(edit menu, 12)
  (menu.courses[0].name, menu.courses[0].editions) = ("Broths", only([:lunch]))
  remove_course(edit menu, 10)
  put_back(edit menu, 12)
  expect (menu.courses[0].name, menu.courses[0].editions) == ("Broths", only([:lunch]))
}

test "a block that was never filled in isn't shelved" {
  var menu = small_menu()
  menu.courses[0].blocks.push(Block { id: 14 })
  remove_block(edit menu, 14)
  expect menu == small_menu()
}

fn three_courses() -> Menu {
  var menu = small_menu()
  menu.courses.push(Course { id: 25, name: "Sweets", blocks: [dish(26, "Tart")] })
  menu
}

fn pick(ids: [Int]) -> Int? {
  if ids.is_empty() { none } else { ids[Sim.below(ids.size)] }
}

fn any_block(menu: Menu) -> Int? { pick(menu.blocks().map(it => it.id)) }

fn any_course(menu: Menu) -> Int? { pick(menu.courses.map(it => it.id)) }

fn any_shelved(menu: Menu) -> Int? { pick(menu.shelf.map(it => it.block.id)) }

type Removal = block | course

fn remove_any(edit menu: Menu, removal: Removal) {
  match removal {
    :block => remove_block(edit menu, any_block(menu) else return)
    :course => remove_course(edit menu, any_course(menu) else return)
  }
}

test "whatever is removed, putting it all back in any order gives the same menu" (
  removals: List<Removal>,
) {
  var menu = three_courses()
  for removal in removals { remove_any(edit menu, removal) }
  while any_shelved(menu) is some(id) { put_back(edit menu, id) }
  expect menu == three_courses()
}

fn reopened(menu: Menu) -> Menu { read_menu(json.encode(menu)) else panic("it didn't open") }

test "a menu that was saved without places gets them from the order of its removals" (
  removals: List<Removal>,
) {
  var saved = three_courses()
  for removal in removals { remove_any(edit saved, removal) }
  var menu = reopened(Menu { ..saved, places: [] })
  expect menu.courses == saved.courses and menu.shelf == saved.shelf
  while any_shelved(menu) is some(id) { put_back(edit menu, id) }
  expect menu.courses.sorted_by(it => it.id) == three_courses().courses
  expect menu.courses[..saved.courses.size].map(it => it.id) == saved.courses.map(it => it.id)
}

test "without places, removed courses come back at the end, in the shelf's order" {
  var saved = three_courses()
  for id in [10, 20] { remove_course(edit saved, id) }
  var menu = reopened(Menu { ..saved, places: [] })
  for id in each([12, 21], [21, 12]) { put_back(edit menu, id) }
  expect outline(menu.courses) == ["Sweets: Tart", "Mains: Pie", "Soups: Tomato"]
}

test "if a saved menu's copies of a removed course differ, the newest comes back" {
  var saved = small_menu()
  remove_block(edit saved, 12)
  remove_course(edit saved, 10)
  saved.shelf[2].course.name = "Old Soups"
  var menu = reopened(Menu { ..saved, places: [] })
  put_back(edit menu, 12)
  expect outline(menu.courses).last() == "Soups: Tomato"
}

test "a file that was reordered by hand keeps that order" {
  var saved = three_courses()
  remove_block(edit saved, 26)
  if each(true, false) { saved.courses.reverse() } else { saved.courses[0].blocks.reverse() }
  var menu = reopened(saved)
  remove_course(edit menu, 10)
  for id in [11, 12, 13] { put_back(edit menu, id) }
  expect menu.courses == saved.courses
}

test "places are still read back after a shelved dish's course has moved to the end" {
  var menu = small_menu()
  remove_block(edit menu, 12)
  move_course(edit menu, 10, 1)
  expect reopened(menu) == menu
}

test "what's copied or moved to a shelved dish's spot comes after it" {
  var menu = small_menu()
  remove_block(edit menu, 22)
  _ = duplicate_block(edit menu, 21)
  move_block(edit menu, 12, 1, 1)
  put_back(edit menu, 22)
  expect outline(menu.courses)[1] == "Mains: Pie, Steak, Tomato, Pie, Duo"
}

test "a shelved dish stays where it was when its neighbors move away" {
  var menu = small_menu()
  remove_block(edit menu, 22)
  move_block(edit menu, 21, 1, 1)
  move_block(edit menu, 23, 0, 0)
  put_back(edit menu, 22)
  expect outline(menu.courses)[1] == "Mains: Steak, Pie"
}

// A plain model, in which what's removed stays where it is and is only hidden.
type Model { courses: List<Course>, hidden: List<Int> = [] }

fn Model.shown(self) -> List<Course> {
  @courses
    .filter(course => not @hidden.has(course.id))
    .map(course => Course { ..course, blocks: course.blocks.filter(it => not @hidden.has(it.id)) })
}

fn Model.course_with(self, id: Int) -> Size {
  @courses.find_where(course => course.id == id or course.blocks.any(it => it.id == id))
    else panic("the model never loses anything")
}

// The last spot among these ids that has just `above` shown ones before it.
fn Model.spot(self, ids: [Int], above: Int) -> Size {
  for at in reverse 0..=ids.size {
    if ids[..at].count(id => not @hidden.has(id)) == above { return at }
  }

  panic("there aren't that many")
}

fn Model.drop_block(edit self, block: Block, course: Int, above: Int) {
  for edit other in @courses { other.blocks.retain(it => it.id != block.id) }
  into = @course_with(course)
  at = @spot(@courses[into].blocks.map(it => it.id), above)
  @courses[into].blocks.insert(at, block)
}

type Step =
  | remove_block
  | remove_course
  | put_back
  | delete
  | add_block
  | add_course
  | change_course(name: Text, editions: List<Edition>)
  | duplicate
  | move_block
  | move_course

fn take_step(edit menu: Menu, edit model: Model, step: Step) {
  match step {
    :remove_block => {
      id = any_block(menu) else return
      remove_block(edit menu, id)
      model.hidden.push(id)
    }
    :remove_course => {
      id = any_course(menu) else return
      remove_course(edit menu, id)
      model.hidden += [id] + model.courses[model.course_with(id)].blocks.map(it => it.id)
    }
    :put_back => {
      id = any_shelved(menu) else return
      put_back(edit menu, id)
      course = model.courses[model.course_with(id)].id
      model.hidden.retain(it => it != id and it != course)
    }
    :delete => delete_for_good(edit menu, any_shelved(menu) else return)
    :add_block => {
      course = any_course(menu) else return
      id = add_block(edit menu, course, :note)
      name = if Sim.below(4) == 0 { "" } else { "Note {id}" }
      change_block(edit menu, id, it => it.name = copy name)
      model.courses[model.course_with(course)].blocks.push(Block { id, kind: :note, name })
    }
    :add_course => model.courses.push(Course { id: add_course(edit menu) })
    :change_course(name, editions) => {
      id = any_course(menu) else return
      change_course(edit menu, id, it => it = Course { ..it, name, editions: only(editions) })
      at = model.course_with(id)
      model.courses[at] = Course { ..model.courses[at], name, editions: only(editions) }
    }
    :duplicate => {
      original = any_block(menu) else return
      id = duplicate_block(edit menu, original)
      for course in model.shown() {
        at = course.blocks.find_where(it => it.id == original) else continue
        model.drop_block(Block { ..course.blocks[at], id }, course.id, at + 1)
      }
    }
    :move_block => {
      id = any_block(menu) else return
      block = menu.block(id) else panic("it was just picked")
      into = Sim.below(menu.courses.size)
      course = model.shown()[into]
      above = Sim.below(course.blocks.count(it => it.id != id) + 1)
      move_block(edit menu, id, into, above)
      if course.blocks.get(above) != block { model.drop_block(block, course.id, above) }
    }
    :move_course => {
      id = any_course(menu) else return
      from = menu.courses.find_where(it => it.id == id) else panic("it was just picked")
      to = if Sim.below(2) == 0 { from - 1 } else { from + 1 }
      move_course(edit menu, id, to - from)
      if 0 <= to < menu.courses.size {
        course = model.courses.remove(model.course_with(id))
        model.courses.insert(model.spot(model.courses.map(it => it.id), to), course)
      }
    }
  }
}

test "what's on the shelf keeps its place, as if it were only hidden" (steps: List<Step>) {
  var menu = three_courses()
  var model = Model { courses: menu.courses }
  for step in steps {
    take_step(edit menu, edit model, step)
    expect menu.courses == model.shown()
    expect read_menu(json.encode(menu)) == menu
  }

  while not menu.shelf.is_empty() {
    take_step(edit menu, edit model, :put_back)
    expect menu.courses == model.shown()
  }
}
