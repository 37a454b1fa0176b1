// Adds, changes and moves the parts of a menu. One that has gone meanwhile, as it may have in
// another tab, is left alone.
import ./menu { Block, Course, Kind, Menu, Price }
import ./places { place_above }

pub fn take_id(edit menu: Menu) -> Int {
  menu.next_id += 1
  menu.next_id - 1
}

pub fn add_course(edit menu: Menu) -> Int {
  id = take_id(edit menu)
  menu.courses.push(Course { id })
  id
}

pub fn change_course(edit menu: Menu, id: Int, change: fn(edit Course)) {
  if edit menu.courses.first_where(it => it.id == id) is some(course) { change(edit course) }
}

// Adds an empty block to the end of a course, and returns its id.
pub fn add_block(edit menu: Menu, course_id: Int, kind: Kind) -> Int {
  id = take_id(edit menu)
  change_course(edit menu, course_id, course => {
    course.blocks.push(Block { id, kind, prices: first_prices(course, kind) })
  })

  id
}

// A new dish starts with its course's sizes, so that only the amounts are left to type.
fn first_prices(course: Course, kind: Kind) -> List<Price> {
  if kind is :note { return [] }
  neighbors = course.blocks.filter(block => block.kind == kind and not block.prices.is_empty())
  fullest = neighbors.max_by(block => block.prices.size) else return [Price {}]
  fullest.prices.map(price => Price { size: price.size })
}

pub fn change_block(edit menu: Menu, id: Int, change: fn(edit Block)) {
  for edit course in menu.courses {
    if edit course.blocks.first_where(it => it.id == id) is some(block) {
      return change(edit block)
    }
  }
}

// Puts a copy just after the block, and returns the copy's id.
pub fn duplicate_block(edit menu: Menu, original: Int) -> Int {
  id = take_id(edit menu)
  for edit course in menu.courses {
    at = course.blocks.find_where(block => block.id == original) else continue
    course.blocks.insert(at + 1, Block { ..course.blocks[at], id })
    place_above(edit menu.places, id, course.blocks.get(at + 2)?.id)
  }

  id
}

// `position` is how many of that course's other blocks are to come before it.
pub fn move_block(edit menu: Menu, id: Int, course_index: Size, position: Size) {
  if course_index >= menu.courses.size { return }
  if menu.courses[course_index].blocks.get(position)?.id == id { return }
  block = menu.block(id) else return
  for edit course in menu.courses { course.blocks.retain(it => it.id != id) }
  edit blocks = menu.courses[course_index].blocks
  blocks.insert(min(position, blocks.size), block)
  place_above(edit menu.places, id, blocks.get(position + 1)?.id)
}

// `step` is -1 for up and 1 for down.
pub fn move_course(edit menu: Menu, id: Int, step: Int) {
  at = menu.courses.find_where(course => course.id == id) else return
  if 0 <= at + step < menu.courses.size {
    menu.courses.swap(at, at + step)
    place_above(edit menu.places, id, menu.courses.get(at + step + 1)?.id)
  }
}
