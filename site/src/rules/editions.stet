// Chooses what each edition prints, and writes its legend.
import ./menu { Block, Course, Edition, Mark, Menu, Price, blocks_of, in_order }
import ./offers { part_offers }

part proofs/editions

// A block counts as unticked where all of its sizes are. A note, or a dish with no sizes, has just
// its own tick.
spec fn counts_as_ticked(block: Block, edition: Edition) -> Bool {
  opaque

  block.editions.has(edition)
    and (block.kind is :note
      or block.prices.is_empty()
      or any price in block.prices { price.editions.has(edition) })
}

// What the owner has filled in and ticked for an edition, in the courses that are ticked for it.
pub fn ticked_blocks(menu: Menu, edition: Edition) -> List<Block> {
  claim every block: Block {
    result.has(block)
      == (counts_as_ticked(block, edition)
        and not block.is_blank()
        and menu.courses.any(course => course.editions.has(edition) and course.blocks.has(block)))
  }

  claim every course in menu.courses {
    every block in course.blocks {
      if course.editions.has(edition) and is_ticked(block, edition) {
        result.any(it => identical(it, block))
      }
    }
  }

  claim every block in result {
    is_ticked(block, edition) and menu.courses.any(course => {
      course.editions.has(edition) and course.blocks.any(it => identical(it, block))
    })
  }

  prove every one: Block {
    every other: Block {
      one != other or is_ticked(one, edition) == is_ticked(other, edition)
    }
  } by {
    if one == other { equal_blocks_are_ticked_alike(one, other, edition) }
  }

  menu.courses
    .filter(course => course.editions.has(edition))
    .flat_map(course => course.blocks.filter(block => is_ticked(block, edition)))
}

// The editions that a block is ticked for, without working out the whole of each.
pub fn editions_of(block: Block, menu: Menu) -> List<Edition> {
  claim every edition: Edition {
    result.has(edition) == ticked_blocks(menu, edition).has(block)
  }

  Edition.all.filter(edition => {
    is_ticked(block, edition)
      and menu.courses.any(course => course.editions.has(edition) and course.blocks.has(block))
  })
}

fn is_ticked(block: Block, edition: Edition) -> Bool {
  claim result == (counts_as_ticked(block, edition) and not block.is_blank())

  block.editions.has(edition) and not block.lacks_sizes_in(edition) and not block.is_blank()
}

// It's a set meal, and one of its parts offers none of these blocks.
spec fn lacks_a_part(meal: Block, blocks: [Block], edition: Edition) -> Bool {
  any part in meal.parts() {
    not blocks.any(it => it.kind is :dish and part_offers(part, it, edition))
  }
}

fn kept_blocks(course: Course, edition: Edition, ticked: [Block]) -> List<Block> {
  claim identical(
    result,
    course.blocks.filter(
      it => counts_as_ticked(it, edition)
        and not it.is_blank()
        and not lacks_a_part(it, ticked, edition)
    ),
  )

  course.blocks.filter(block => is_ticked(block, edition) and can_be_served(block, ticked, edition))
}

fn can_be_served(block: Block, ticked: [Block], edition: Edition) -> Bool {
  claim result == not lacks_a_part(block, ticked, edition)

  block.parts().all(part => ticked.any(it => it.kind is :dish and part_offers(part, it, edition)))
}

// A note such as "Served with bread" isn't enough to keep its course on the menu.
fn is_printed(course: Course, edition: Edition, ticked: [Block]) -> Bool {
  course.editions.has(edition)
    and kept_blocks(course, edition, ticked)
      .any(block => block.is_food() or not course.has_heading())
}

spec fn is_printed_from(
  printed: Course,
  course: Course,
  edition: Edition,
  ticked: [Block],
) -> Bool {
  printed.id == course.id
    and printed.name == course.name
    and identical(
      printed.blocks,
      course.blocks.filter(
        it => counts_as_ticked(it, edition)
          and not it.is_blank()
          and not lacks_a_part(it, ticked, edition)
      ),
    )
}

// The courses that an edition prints, each with just the blocks that it prints.
pub fn printed_courses(menu: Menu, edition: Edition) -> List<Course> {
  spec asked_for = ticked_blocks(menu, edition)

  // Courses and their blocks keep their order, and are otherwise unchanged.
  claim result == menu.courses
    .filter(course => is_printed(course, edition, asked_for))
    .map(course => narrowed(course, edition, asked_for))

  // That claim shares the code's helpers, so this says what's printed, and in what order, afresh.
  claim every printed in result {
    menu.courses.any(course => is_printed_from(printed, course, edition, asked_for))
  }

  // No course is empty, and every heading has something to order under it.
  claim every course in result {
    not course.blocks.is_empty()
      and (not course.has_heading() or course.blocks.any(block => block.is_food()))
  }

  // Nothing is printed in an edition that it isn't ticked for.
  claim every course in result {
    course.editions.has(edition) and course.blocks.all(block => counts_as_ticked(block, edition))
  }

  claim every course in result {
    every block in course.blocks { asked_for.any(it => identical(it, block)) }
  }

  // No dish, whole set meal or note under no heading goes missing if it and its course are ticked.
  claim every course in menu.courses {
    every block in course.blocks {
      if course.editions.has(edition)
          and counts_as_ticked(block, edition)
          and (block.is_food() or not course.has_heading())
          and not block.is_blank()
          and not lacks_a_part(block, asked_for, edition) {
        result.any(
          printed => printed.id == course.id and printed.blocks.any(it => identical(it, block))
        )
      }
    }
  }

  ticked = ticked_blocks(menu, edition)
  var printed = List<Course>()
  for course in menu.courses {
    if is_printed(course, edition, ticked) { printed.push(narrowed(course, edition, ticked)) }
  }

  printed
}

fn narrowed(course: Course, edition: Edition, ticked: [Block]) -> Course {
  Course { ..course, blocks: kept_blocks(course, edition, ticked) }
}

// A dish that's ticked is always printed, so this can tell without working out the whole edition.
pub fn has_ticked_dish(menu: Menu, edition: Edition, id: Int) -> Bool {
  menu.courses.any(course => {
    course.blocks.any(it => it.id == id and it.kind is :dish and is_ticked(it, edition))
      and course.editions.has(edition)
  })
}

pub fn printed_blocks(menu: Menu, edition: Edition) -> List<Block> {
  claim every id: Int {
    not has_ticked_dish(menu, edition, id) or result.any(it => it.id == id)
  }

  claim every block in result { ticked_blocks(menu, edition).any(it => identical(it, block)) }

  // A guest is never sold a set meal without one of its parts.
  claim every meal in result {
    every part in meal.parts() { result.any(dish => part_offers(part, dish, edition)) }
  }

  courses = printed_courses(menu, edition)
  printed = blocks_of(courses)

  spec ticked = ticked_blocks(menu, edition)
  proof ticked_dishes_are_printed(menu, edition, ticked, courses)

  prove every course in courses {
    every meal in course.blocks { not lacks_a_part(meal, ticked, edition) }
  }

  prove every meal in printed { not lacks_a_part(meal, ticked, edition) }
  printed
}

// The marks that are printed beside a block, in the legend's order.
pub fn marks_on(block: Block, marks: [Mark]) -> List<Mark> {
  claim every mark: Mark {
    result.has(mark) == (marks.has(mark) and block.marks.has(mark.id))
  }

  marks.filter(mark => block.marks.has(mark.id))
}

pub fn legend(menu: Menu, edition: Edition) -> List<Mark> {
  // A guest never meets a mark that isn't explained, or an explanation of one that isn't there.
  claim every mark: Mark {
    result.has(mark)
      == printed_blocks(menu, edition).any(block => marks_on(block, menu.marks).has(mark))
  }

  blocks = printed_blocks(menu, edition)
  menu.marks.filter(mark => blocks.any(block => block.marks.has(mark.id)))
}
