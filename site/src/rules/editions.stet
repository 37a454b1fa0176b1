// Chooses what each edition prints, and writes its legend.
import ./menu { Block, Course, Edition, Mark, Menu, blocks_of }

fn ticked_blocks(course: Course, edition: Edition) -> List<Block> {
  course.blocks.filter(block => block.editions.has(edition) and not block.is_blank())
}

// A note such as "Served with bread" isn't enough to keep its course on the menu.
fn is_printed(course: Course, edition: Edition) -> Bool {
  course.editions.has(edition)
    and ticked_blocks(course, edition).any(block => block.is_food() or not course.has_heading())
}

spec fn is_printed_from(printed: Course, course: Course, edition: Edition) -> Bool {
  printed.id == course.id
    and printed.name == course.name
    and identical(
      printed.blocks,
      course.blocks.filter(it => it.editions.has(edition) and not it.is_blank()),
    )
}

// The courses that an edition prints, each with just the blocks that it prints.
pub fn printed_courses(menu: Menu, edition: Edition) -> List<Course> {
  // Courses and their blocks keep their order, and are otherwise unchanged.
  claim result == menu.courses
    .filter(course => is_printed(course, edition))
    .map(course => narrowed(course, edition))

  // That claim shares the code's helpers, so this says what's printed, and in what order, afresh.
  claim every printed in result {
    menu.courses.any(course => is_printed_from(printed, course, edition))
  }

  // No course is empty, and every heading has something to order under it.
  claim every course in result {
    not course.blocks.is_empty()
      and (not course.has_heading() or course.blocks.any(block => block.is_food()))
  }

  // Nothing is printed in an edition that it isn't ticked for.
  claim every course in result {
    course.editions.has(edition) and course.blocks.all(block => block.editions.has(edition))
  }

  // No dish, set meal or note under no heading goes missing if it and its course are both ticked.
  claim every course in menu.courses {
    every block in course.blocks {
      if course.editions.has(edition)
          and block.editions.has(edition)
          and (block.is_food() or not course.has_heading())
          and not block.is_blank() {
        result.any(printed => printed.id == course.id and printed.blocks.has(block))
      }
    }
  }

  var printed = List<Course>()
  for course in menu.courses {
    if is_printed(course, edition) { printed.push(narrowed(course, edition)) }
  }

  printed
}

fn narrowed(course: Course, edition: Edition) -> Course {
  Course { ..course, blocks: ticked_blocks(course, edition) }
}

pub fn printed_blocks(menu: Menu, edition: Edition) -> List<Block> {
  // A guest is never sold a set meal without one of its parts.
  claim every meal in result {
    every part in meal.choices() { part.is_empty() or result.any(dish => part.has(dish.id)) }
  }

  blocks_of(printed_courses(menu, edition))
}

// The marks that are printed beside a block, in the legend's order.
pub fn marks_on(block: Block, marks: [Mark]) -> List<Mark> {
  claim every mark: Mark {
    result.has(mark) == (marks.has(mark) and block.marks.has(mark.id))
  }

  marks.filter(mark => block.marks.has(mark.id))
}

pub fn legend(menu: Menu, edition: Edition) -> List<Mark> {
  // A guest never meets a mark that isn't explained, or an explanation of one that isn't there.
  claim every mark: Mark {
    result.has(mark)
      == printed_blocks(menu, edition).any(block => marks_on(block, menu.marks).has(mark))
  }

  blocks = printed_blocks(menu, edition)
  menu.marks.filter(mark => blocks.any(block => block.marks.has(mark.id)))
}
