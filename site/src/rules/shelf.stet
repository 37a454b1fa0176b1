// Takes blocks off the menu, and keeps them on a shelf in case they come back another week.
import ./meal_flags { MissingDish, missing_dishes }
import ./menu {
  Block, Course, Menu, Shelved, differ_only_by, has_dish, has_distinct_ids, in_order, split_around,
}
import ./places {
  all_ids, course_keeps_order, drop_unneeded_places, follows, goes_before, is_in_place, is_place_of,
  keeps_places, position_among, record_places, remembers_order,
}

part proofs/shelf

spec fn blocks_on(shelf: [Shelved]) -> [Block] { shelf.map(it => it.block) }

spec fn courses_on(shelf: [Shelved]) -> [Int] { shelf.map(it => it.course.id) }

spec fn is_from(shelved: Shelved, course: Course) -> Bool {
  shelved.course.id == course.id and course.blocks.has(shelved.block)
}

spec fn flags_its_set_meals(dish: Int, menu: Menu) -> Bool {
  every meal in in_order(menu.courses) {
    if meal.parts().any(part => has_dish(part, dish))
        and missing_dishes(meal, menu) returns missing {
      missing.any(it => it.dish == dish and it.absence is :removed)
    }
  }
}

pub fn remove_block(edit menu: Menu, id: Int) {
  // The other blocks stay as they were, in order.
  claim identical(
    in_order(menu.courses),
    in_order(old menu.courses).filter(block => block.id != id),
  )
  claim differ_only_by(id, menu.courses, old menu.courses)
  claim flags_its_set_meals(id, menu)

  // Unless it's blank, it goes on top of the shelf, which knows its course and loses nothing.
  spec leaving = in_order(old menu.courses).filter(block => block.id == id and not block.is_blank())
  claim identical(blocks_on(menu.shelf), leaving + blocks_on(old menu.shelf))
  claim identical(menu.shelf[leaving.size..], old menu.shelf)
  claim every added in menu.shelf[..leaving.size] {
    (old menu.courses).any(course => is_from(added, course))
  }

  // Its place is recorded, and so is everything else's.
  claim if is_in_place(old menu.courses, old menu.places) {
    remembers_order(menu, old menu.courses)
  }

  claim keeps_places(menu, old menu.places)

  record_places(edit menu)
  menu.shelf = shelve_block(menu.courses, id) + menu.shelf
  menu.courses = without_block(menu.courses, id)
  drop_unneeded_places(edit menu)
  proof missing_dish_is_flagged(id, menu)
}

fn shelve_block(courses: [Course], id: Int) -> List<Shelved> {
  claim identical(
    blocks_on(result),
    in_order(courses).filter(block => block.id == id and not block.is_blank()),
  )
  claim every added in result { courses.any(course => is_from(added, course)) }

  var shelved = List<Shelved>()
  for at, course in courses {
    invariant identical(
      blocks_on(shelved),
      in_order(courses[..at]).filter(block => block.id == id and not block.is_blank()),
    )

    shelved += shelve(course, block => block.id == id)
  }

  shelved
}

fn without_block(courses: [Course], id: Int) -> List<Course> {
  claim identical(in_order(result), in_order(courses).filter(block => block.id != id))
  claim differ_only_by(id, result, courses)

  var kept = List<Course>()
  for course in courses {
    kept.push(Course { ..course, blocks: course.blocks.filter(block => block.id != id) })
  }

  kept
}

pub fn remove_course(edit menu: Menu, id: Int) {
  spec found = (old menu.courses).find_where(it => it.id == id)
  claim if found is none { identical(menu, old menu) }

  // The other courses stay as they were, in order.
  claim if found is some(gone) { identical(menu.courses, (old menu.courses).without(gone)) }

  // Each of its dishes flags the set meals that include it.
  claim if found is some(gone) and has_distinct_ids(in_order(old menu.courses)) {
    every dish in (old menu.courses)[gone].blocks { flags_its_set_meals(dish.id, menu) }
  }

  // Its blocks go on top of the shelf, but for the blank ones, and the shelf loses nothing.
  claim if found is some(gone) {
    leaving = (old menu.courses)[gone].blocks.filter(block => not block.is_blank())
    identical(blocks_on(menu.shelf), leaving + blocks_on(old menu.shelf))
      and courses_on(menu.shelf) == leaving.map(_ => id) + courses_on(old menu.shelf)
  }

  // Whichever block brings the course back, it will have the name and ticks that it has now.
  claim if found is some(gone) {
    every shelved in menu.shelf {
      if shelved.course.id == id {
        identical(shelved.course, Course { ..(old menu.courses)[gone], blocks: [] })
      }
    }
  }

  // Its place is recorded, and so is everything else's.
  claim if found is not none and is_in_place(old menu.courses, old menu.places) {
    remembers_order(menu, old menu.courses)
  }

  claim keeps_places(menu, old menu.places)

  at = menu.courses.find_where(it => it.id == id) else return
  record_places(edit menu)
  course = menu.courses.remove(at)
  menu.shelf = shelve(course, _ => true) + menu.shelf
  update_copies(edit menu.shelf, course)
  drop_unneeded_places(edit menu)
  proof if has_distinct_ids(in_order(old menu.courses)) {
    prove every dish in course.blocks { flags_its_set_meals(dish.id, menu) } by {
      leaves_with_its_course(old menu.courses, at, dish)
      missing_dish_is_flagged(dish.id, menu)
    }
  }
}

// Any of a removed course's blocks may bring it back, so they all need the same copy of it.
fn update_copies(edit shelf: List<Shelved>, course: Course) {
  claim identical(blocks_on(shelf), blocks_on(old shelf))
  claim courses_on(shelf) == courses_on(old shelf)
  claim every shelved in shelf {
    if shelved.course.id == course.id { identical(shelved.course, Course { ..course, blocks: [] }) }
  }

  for edit shelved in shelf {
    if shelved.course.id == course.id { shelved.course = Course { ..course, blocks: [] } }
  }
}

// If an older version saved the menu, those copies may differ, and the newest is the one to keep.
pub fn settle_removed_courses(edit menu: Menu) {
  var settled = Set.of(menu.courses.map(course => course.id))
  for course in menu.shelf.map(shelved => shelved.course) {
    if settled.has(course.id) { continue }
    update_copies(edit menu.shelf, course)
    settled.add(course.id)
  }
}

fn shelve(course: Course, is_leaving: fn(Block) -> Bool) -> List<Shelved> {
  claim identical(
    blocks_on(result),
    course.blocks.filter(block => is_leaving(block) and not block.is_blank()),
  )
  claim every added in result { is_from(added, course) }

  var shelved = List<Shelved>()
  for position, block in course.blocks {
    if is_leaving(block) and not block.is_blank() {
      shelved.push(Shelved { block, course: Course { ..course, blocks: [] }, position })
    }
  }

  shelved
}

spec fn kept_blocks(menu: Menu) -> [Block] { in_order(menu.courses) + blocks_on(menu.shelf) }

// The block is in the course that it came from, at its place there, and no other course has
// changed.
spec fn is_back(shelved: Shelved, now: [Course], before: [Course], places: [Int]) -> Bool {
  at = now.find_where(it => it.id == shelved.course.id) else return false
  if before.any(it => it.id == shelved.course.id) {
    at < before.size
      and identical(now, before.with_item_at(at, now[at]))
      and has_gained(shelved.block, now[at], before[at], places)
  } else {
    identical(now.without(at), before)
      and identical(now[at], Course { ..shelved.course, blocks: [shelved.block] })
      and is_place_of(shelved.course.id, at, before.map(it => it.id), places)
  }
}

spec fn has_gained(block: Block, now: Course, before: Course, places: [Int]) -> Bool {
  identical(now, Course { ..before, blocks: now.blocks }) and any at in 0..=before.blocks.size {
    identical(now.blocks, before.blocks[..at] + [block] + before.blocks[at..])
      and is_place_of(block.id, at, before.blocks.map(it => it.id), places)
  }
}

// Returns a block to its place, and its course too if that has gone.
pub fn put_back(edit menu: Menu, id: Int) {
  // The other blocks stay as they were, in order.
  claim identical(
    in_order(menu.courses).filter(block => block.id != id),
    in_order(old menu.courses).filter(block => block.id != id),
  )

  // No block is lost or doubled, and the one that was asked for is on the menu.
  claim is_permutation(kept_blocks(menu), kept_blocks(old menu))
  claim if (old menu.shelf).any(it => it.block.id == id) {
    in_order(menu.courses).any(block => block.id == id)
  }

  // It returns to its own course and place, and the rest of the shelf stays as it was.
  claim if (old menu.shelf).find_where(it => it.block.id == id) is some(found) {
    is_back((old menu.shelf)[found], menu.courses, old menu.courses, old menu.places)
      and identical(menu.shelf, (old menu.shelf).without(found))
  } else {
    identical(menu, old menu)
  }

  claim keeps_places(menu, old menu.places)

  shelved = menu.shelf.remove(menu.shelf.find_where(it => it.block.id == id) else return)
  at = restore_course(edit menu.courses, shelved.course, menu.places)
  restore_block(edit menu.courses, at, shelved.block, menu.places)
  drop_unneeded_places(edit menu)
}

// Returns where the course is, whether or not it was there already.
fn restore_course(edit courses: List<Course>, course: Course, places: [Int]) -> Size {
  claim identical(in_order(courses), in_order(old courses))
  claim courses.find_where(it => it.id == course.id) == result
  claim if (old courses).any(it => it.id == course.id) {
    identical(courses, old courses)
  } else {
    identical(courses.without(result), old courses)
      and identical(courses[result], Course { ..course, blocks: [] })
      and is_place_of(course.id, result, (old courses).map(it => it.id), places)
  }

  if courses.find_where(it => it.id == course.id) is some(found) { return found }
  at = position_among(courses.map(it => it.id), course.id, places)
  courses.insert(at, Course { ..course, blocks: [] })
  at
}

fn restore_block(edit courses: List<Course>, at: Size, block: Block, places: [Int]) {
  claim identical(
    in_order(courses).filter(it => it.id != block.id),
    in_order(old courses).filter(it => it.id != block.id),
  )
  claim is_permutation(in_order(courses), in_order(old courses) + [block])
  claim at < courses.size and courses.size == (old courses).size
  claim identical(courses, (old courses).with_item_at(at, courses[at]))
  claim has_gained(block, courses[at], (old courses)[at], places)

  proof split_around(courses, at)
  edit blocks = courses[at].blocks
  blocks.insert(position_among(blocks.map(it => it.id), block.id, places), block)
  proof split_around(courses, at)
}

pub fn delete_for_good(edit menu: Menu, id: Int) {
  claim identical(menu.shelf, (old menu.shelf).filter(it => it.block.id != id))
  claim identical(menu.courses, old menu.courses) and keeps_places(menu, old menu.places)

  menu.shelf.retain(it => it.block.id != id)
  drop_unneeded_places(edit menu)
}
