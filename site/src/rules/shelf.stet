// Takes blocks off the menu, and keeps them on a shelf in case they come back another week.
import ./menu { Block, Course, Menu, Shelved, in_order }
import ./places { drop_unneeded_places, position_among, record_places }
import ./set_meals { Flag, flags_on }

pub fn remove_block(edit menu: Menu, id: Int) {
  // The other blocks stay as they were, in order.
  claim identical(
    in_order(menu.courses),
    in_order(old menu.courses).filter(block => block.id != id),
  )
  claim every meal in in_order(menu.courses) {
    if meal.includes(id) and flags_on(meal, menu) returns flags {
      flags.has(Flag { dish: id, reason: :removed })
    }
  }

  record_places(edit menu)
  shelved = menu.courses.flat_map(course => shelve(course, block => block.id == id))
  menu.shelf = shelved + menu.shelf
  menu.courses = without_block(menu.courses, id)
  drop_unneeded_places(edit menu)
}

fn without_block(courses: [Course], id: Int) -> List<Course> {
  claim identical(in_order(result), in_order(courses).filter(block => block.id != id))

  var kept = List<Course>()
  for at, course in courses {
    invariant identical(in_order(kept), in_order(courses[..at]).filter(block => block.id != id))

    kept.push(Course { ..course, blocks: course.blocks.filter(block => block.id != id) })
  }

  kept
}

pub fn remove_course(edit menu: Menu, id: Int) {
  at = menu.courses.find_where(it => it.id == id) else return
  record_places(edit menu)
  course = menu.courses.remove(at)
  menu.shelf = shelve(course, _ => true) + menu.shelf
  update_copies(edit menu.shelf, course)
  drop_unneeded_places(edit menu)
}

// Any of a removed course's blocks may bring it back, so they all need the same copy of it.
fn update_copies(edit shelf: List<Shelved>, course: Course) {
  for edit shelved in shelf {
    if shelved.course.id == course.id { shelved.course = Course { ..course, blocks: [] } }
  }
}

// If an older version saved the menu, those copies may differ, and the newest is the one to keep.
pub fn settle_removed_courses(edit menu: Menu) {
  var settled = Set.of(menu.courses.map(course => course.id))
  for course in menu.shelf.map(shelved => shelved.course) {
    if settled.has(course.id) { continue }
    update_copies(edit menu.shelf, course)
    settled.add(course.id)
  }
}

fn shelve(course: Course, is_leaving: fn(Block) -> Bool) -> List<Shelved> {
  var shelved = List<Shelved>()
  for position, block in course.blocks {
    if is_leaving(block) and not block.is_blank() {
      shelved.push(Shelved { block, course: Course { ..course, blocks: [] }, position })
    }
  }

  shelved
}

spec fn kept_blocks(menu: Menu) -> [Block] {
  in_order(menu.courses) + menu.shelf.map(it => it.block)
}

// Returns a block to its place, and its course too if that has gone.
pub fn put_back(edit menu: Menu, id: Int) {
  // The other blocks stay as they were, in order.
  claim identical(
    in_order(menu.courses).filter(block => block.id != id),
    in_order(old menu.courses).filter(block => block.id != id),
  )

  // No block is lost or doubled, and the one that was asked for is on the menu.
  claim is_permutation(kept_blocks(menu), kept_blocks(old menu))
  claim if (old menu.shelf).any(it => it.block.id == id) {
    in_order(menu.courses).any(block => block.id == id)
  }

  shelved = menu.shelf.remove(menu.shelf.find_where(it => it.block.id == id) else return)
  at = restore_course(edit menu.courses, shelved.course, menu.places)
  restore_block(edit menu.courses, at, shelved.block, menu.places)
  drop_unneeded_places(edit menu)
}

// Returns where the course is, whether or not it was there already.
fn restore_course(edit courses: List<Course>, course: Course, places: [Int]) -> Size {
  claim identical(in_order(courses), in_order(old courses))

  if courses.find_where(it => it.id == course.id) is some(found) { return found }
  at = position_among(courses.map(it => it.id), course.id, places)
  courses.insert(at, Course { ..course, blocks: [] })
  at
}

fn restore_block(edit courses: List<Course>, at: Size, block: Block, places: [Int]) {
  claim identical(
    in_order(courses).filter(it => it.id != block.id),
    in_order(old courses).filter(it => it.id != block.id),
  )
  claim is_permutation(in_order(courses), in_order(old courses) + [block])

  proof split_around(courses, at)
  edit blocks = courses[at].blocks
  blocks.insert(position_among(blocks.map(it => it.id), block.id, places), block)
  proof split_around(courses, at)
}

proof fn split_around(courses: [Course], at: Size) {
  claim if at < courses.size {
    identical(
      in_order(courses),
      in_order(courses[..at]) + courses[at].blocks + in_order(courses[at + 1..]),
    )
  }
}

pub fn delete_for_good(edit menu: Menu, id: Int) {
  menu.shelf.retain(it => it.block.id != id)
  drop_unneeded_places(edit menu)
}
