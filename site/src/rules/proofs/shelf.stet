part of shelf

proof fn leaves_with_its_course(courses: [Course], at: Size, dish: Block) {
  require at < courses.size and courses[at].blocks.has(dish) and has_distinct_ids(in_order(courses))
  claim not in_order(courses.without(at)).any(block => block.id == dish.id)

  split_around(courses, at)
  prove in_order(courses).count(block => block.id == dish.id) <= 1
}

proof fn missing_dish_is_flagged(dish: Int, menu: Menu) {
  require not in_order(menu.courses).any(block => block.id == dish)
  claim flags_its_set_meals(dish, menu)
}

// Nothing calls this. It's here to prove that putting a block straight back undoes its removal.
pub fn remove_and_put_back(edit menu: Menu, at: Size, position: Size) {
  proved require is_in_place(menu.courses, menu.places)
  require at < menu.courses.size and position < menu.courses[at].blocks.size
  require not menu.courses[at].blocks[position].is_blank()
  claim identical(menu.courses, old menu.courses) and identical(menu.shelf, old menu.shelf)

  spec course = menu.courses[at]
  spec block = course.blocks[position]
  id = menu.courses[at].blocks[position].id
  proof stands_alone(menu, at, position)
  remove_block(edit menu, id)
  prove identical(blocks_on(menu.shelf)[0], block)
  prove identical(menu.shelf[0].block, block)
  prove menu.shelf[0].course.id == course.id
  prove every each in menu.courses {
    identical(each.blocks.filter(it => it.id != id), each.blocks)
  } by {
    prove not in_order(menu.courses).any(it => it.id == id)
    filter_all(each.blocks, it => it.id != id)
  }

  prove every index, each in menu.courses {
    index == at or identical(each, (old menu.courses)[index])
  }

  spec left = menu.courses[at].blocks
  prove identical(left, course.blocks.without(position))
  proof course_keeps_order(menu, old menu, at)
  proof gap_is_only_place(course.blocks, position, menu.places)
  prove menu.courses.find_where(it => it.id == course.id) == at
  put_back(edit menu, id)
  prove menu.courses.find_where(it => it.id == course.id) == at
  prove identical(menu.courses[at].blocks, course.blocks)
  prove identical(menu.courses[at], course)
  prove every index, each in menu.courses { identical(each, (old menu.courses)[index]) }
}

proof fn gap_is_only_place(blocks: [Block], position: Size, places: [Int]) {
  require position < blocks.size
  require every lower in 0..blocks.size {
    every upper in 0..lower { goes_before(places, blocks[upper].id, blocks[lower].id) }
  }

  spec id = blocks[position].id
  spec others = blocks.without(position).map(it => it.id)
  claim every spot in 0..blocks.size {
    if is_place_of(id, spot, others, places) { spot == position }
  }
}

// No other block has this one's id.
proof fn stands_alone(menu: Menu, at: Size, position: Size) {
  require is_in_place(menu.courses, menu.places)
  require at < menu.courses.size and position < menu.courses[at].blocks.size

  spec blocks = menu.courses[at].blocks
  spec id = blocks[position].id
  claim identical(blocks.filter(it => it.id != id), blocks.without(position))
  claim every index, other in menu.courses {
    index == at
      or (not other.blocks.any(it => it.id == id)
        and identical(other.blocks.filter(it => it.id != id), other.blocks))
  }

  claim identical(in_order(menu.courses).filter(it => it.id == id), [blocks[position]])

  prove all_ids(menu.courses).count_of(id) <= 1
  prove in_order(menu.courses).count(it => it.id == id) <= 1
  split_around(menu.courses, at)
  prove identical(blocks, blocks[..position] + [blocks[position]] + blocks[position + 1..])
  prove not in_order(menu.courses[..at]).any(it => it.id == id)
  prove not in_order(menu.courses[at + 1..]).any(it => it.id == id)
  prove not blocks[..position].any(it => it.id == id)
  prove not blocks[position + 1..].any(it => it.id == id)
  prove every course in menu.courses[..at] { not course.blocks.any(it => it.id == id) }
  prove every course in menu.courses[at + 1..] { not course.blocks.any(it => it.id == id) }
}
