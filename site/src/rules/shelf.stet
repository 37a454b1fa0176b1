// Takes blocks off the menu, and keeps them on a shelf in case they come back another week.
import ./menu { Block, Course, Menu, Shelved, in_order }
import ./set_meals { Flag, flags_on }

pub fn remove_block(edit menu: Menu, id: Int) {
  // The other blocks stay as they were, in order.
  claim identical(
    in_order(menu.courses),
    in_order(old menu.courses).filter(block => block.id != id),
  )
  claim every meal in in_order(menu.courses) {
    if meal.includes(id) and flags_on(meal, menu) returns flags {
      flags.has(Flag { dish: id, reason: :removed })
    }
  }

  shelved = menu.courses.flat_map(course => shelve(course, block => block.id == id))
  menu.shelf = shelved + menu.shelf
  menu.courses = without_block(menu.courses, id)
}

fn without_block(courses: [Course], id: Int) -> List<Course> {
  claim identical(in_order(result), in_order(courses).filter(block => block.id != id))

  var kept = List<Course>()
  for at, course in courses {
    invariant identical(in_order(kept), in_order(courses[..at]).filter(block => block.id != id))

    kept.push(Course { ..course, blocks: course.blocks.filter(block => block.id != id) })
  }

  kept
}

pub fn remove_course(edit menu: Menu, id: Int) {
  course = menu.courses.remove(menu.courses.find_where(it => it.id == id) else return)
  menu.shelf = shelve(course, _ => true) + menu.shelf
}

fn shelve(course: Course, is_leaving: fn(Block) -> Bool) -> List<Shelved> {
  var shelved = List<Shelved>()
  for position, block in course.blocks {
    if is_leaving(block) and not block.is_blank() {
      shelved.push(Shelved { block, course: Course { ..course, blocks: [] }, position })
    }
  }

  shelved
}

// Returns a block to where it was. If its course has gone too, that comes back at the menu's end.
pub fn put_back(edit menu: Menu, id: Int) {
  shelved = menu.shelf.remove(menu.shelf.find_where(it => it.block.id == id) else return)
  if not menu.courses.any(course => course.id == shelved.course.id) {
    menu.courses.push(shelved.course)
  }

  if edit menu.courses.first_where(it => it.id == shelved.course.id) is some(course) {
    course.blocks.insert(min(shelved.position, course.blocks.size), shelved.block)
  }
}

pub fn delete_for_good(edit menu: Menu, id: Int) { menu.shelf.retain(it => it.block.id != id) }
