// Adds, changes and moves courses and blocks. One that has gone meanwhile, as it may have in
// another tab, is left alone.
import ./menu {
  Block, Course, Edition, Kind, Menu, Price, differ_only_by, has_distinct_ids, in_order,
  split_around,
}
import ./places { moves_only, place_above }

part proofs/editing

pub fn take_id(edit menu: Menu) -> Int {
  menu.next_id += 1
  menu.next_id - 1
}

pub fn add_course(edit menu: Menu) -> Int {
  id = take_id(edit menu)
  menu.courses.push(Course { id })
  id
}

pub fn change_course(edit menu: Menu, id: Int, change: fn(edit Course)) {
  if edit menu.courses.first_where(it => it.id == id) is some(course) { change(edit course) }
}

// Adds an empty block to the end of a course, and returns its id.
pub fn add_block(edit menu: Menu, course_id: Int, kind: Kind) -> Int {
  claim result == old menu.next_id and menu.next_id == result + 1
  claim differ_only_by(result, menu.courses, old menu.courses)

  id = take_id(edit menu)
  change_course(edit menu, course_id, course => {
    course.blocks.push(Block { id, kind, prices: first_prices(course, kind) })
  })

  id
}

// A new dish starts with its course's sizes, so that only the amounts are left to type. A set
// meal's kind includes its parts, so a new one takes only the sizes of another that has no parts
// yet.
fn first_prices(course: Course, kind: Kind) -> List<Price> {
  if kind is :note { return [] }
  neighbors = course.blocks.filter(block => block.kind == kind and not block.prices.is_empty())
  fullest = neighbors.max_by(block => block.prices.size) else return [Price {}]
  fullest.prices.map(price => Price { size: price.size, own: Map(), editions: Set.of(Edition.all) })
}

pub fn change_block(edit menu: Menu, id: Int, change: fn(edit Block)) {
  for edit course in menu.courses {
    if edit course.blocks.first_where(it => it.id == id) is some(block) {
      return change(edit block)
    }
  }
}

// That includes the blocks on the shelf.
pub fn change_every_block(edit menu: Menu, change: fn(edit Block)) {
  for edit course in menu.courses {
    for edit block in course.blocks { change(edit block) }
  }

  for edit shelved in menu.shelf { change(edit shelved.block) }
}

// Puts a copy just after the block, and returns the copy's id.
pub fn duplicate_block(edit menu: Menu, original: Int) -> Int {
  claim result == old menu.next_id and menu.next_id == result + 1
  claim differ_only_by(result, menu.courses, old menu.courses)
  claim identical(menu.shelf, old menu.shelf) and moves_only(result, menu.places, old menu.places)
  claim every index, course in old menu.courses {
    identical(menu.courses[index].blocks, with_copy(course.blocks, original, result))
  }

  id = take_id(edit menu)
  for edit course in menu.courses {
    at = course.blocks.find_where(block => block.id == original) else continue
    course.blocks.insert(at + 1, Block { ..course.blocks[at], id })
    place_above(edit menu.places, id, course.blocks.get(at + 2)?.id)
  }

  id
}

spec fn with_copy(blocks: [Block], original: Int, id: Int) -> [Block] {
  at = blocks.find_where(block => block.id == original) else return blocks
  blocks[..at + 1] + [Block { ..blocks[at], id }] + blocks[at + 1..]
}

// `position` is how many of that course's other blocks are to come before it.
pub fn move_block(edit menu: Menu, id: Int, course_index: Size, position: Size) {
  claim differ_only_by(id, menu.courses, old menu.courses)
  claim identical(menu.shelf, old menu.shelf) and moves_only(id, menu.places, old menu.places)

  // The block lands unchanged where it was dropped, and is nowhere else.
  claim if has_distinct_ids(in_order(old menu.courses)) and course_index < menu.courses.size {
    every moved in in_order(old menu.courses) {
      if moved.id == id { is_only_at(moved, menu.courses, course_index, position) }
    }
  }

  if course_index >= menu.courses.size { return }
  spec is_sound = has_distinct_ids(in_order(menu.courses))
  if menu.courses[course_index].blocks.get(position)?.id == id {
    proof if is_sound {
      id_names_one_block(in_order(menu.courses), menu.courses[course_index].blocks[position])
      id_is_in_one_course(menu.courses, course_index, id)
    }

    return
  }

  block = menu.block(id) else return
  proof if is_sound { id_names_one_block(in_order(menu.courses), block) }
  for edit course in menu.courses { course.blocks.retain(it => it.id != id) }
  prove every course in menu.courses { course.blocks.count(it => it.id == id) == 0 }
  edit blocks = menu.courses[course_index].blocks
  blocks.insert(min(position, blocks.size), block)
  place_above(edit menu.places, id, blocks.get(position + 1)?.id)
}

spec fn is_only_at(block: Block, courses: [Course], course_index: Size, position: Size) -> Bool {
  course = courses.get(course_index) else return false
  spot = min(position, course.blocks.size - 1)
  spot >= 0
    and identical(course.blocks[spot], block)
    and is_only_in(block.id, courses, course_index)
}

spec fn is_only_in(id: Int, courses: [Course], course_index: Size) -> Bool {
  every index, course in courses {
    course.blocks.count(it => it.id == id) == if index == course_index { 1 } else { 0 }
  }
}

// `step` is -1 for up and 1 for down.
pub fn move_course(edit menu: Menu, id: Int, step: Int) {
  claim identical(menu.shelf, old menu.shelf) and moves_only(id, menu.places, old menu.places)

  // It takes its blocks along, and passes just one neighbor.
  claim is_permutation(menu.courses, old menu.courses)
  claim if step.abs() == 1 {
    identical(menu.courses.filter(it => it.id != id), (old menu.courses).filter(it => it.id != id))
  }

  claim if (old menu.courses).find_where(it => it.id == id) is some(from)
      and 0 <= from + step < menu.courses.size {
    identical(menu.courses[from + step], (old menu.courses)[from])
  } else {
    identical(menu, old menu)
  }

  at = menu.courses.find_where(course => course.id == id) else return
  if 0 <= at + step < menu.courses.size {
    spec before = menu.courses
    menu.courses.swap(at, at + step)
    spec low = min(at, at + step)
    prove if step.abs() == 1 {
      identical(before, before[..low] + [before[low]] + [before[low + 1]] + before[low + 2..])
        and identical(
          menu.courses,
          before[..low] + [before[low + 1]] + [before[low]] + before[low + 2..],
        )
    }

    place_above(edit menu.places, id, menu.courses.get(at + step + 1)?.id)
  }
}
