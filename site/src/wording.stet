// What the editor calls things.
import unicode
import ./rules/menu { Block, Course, Kind, Menu, is_blank }

pub table noun(kind: Kind) -> Str {
  :dish        => "dish"
  :set_meal(_) => "set meal"
  :note        => "note"
}

pub fn block_title(block: Block) -> Text {
  if not is_blank(block.name) { return unicode.trim(block.name) }
  if block.is_food() or is_blank(block.description) { return "Unnamed {noun(block.kind)}" }
  unicode.truncate(unicode.words(block.description).join(" "), 40)
}

pub fn course_title(course: Course) -> Text {
  if course.has_heading() { unicode.trim(course.name) } else { "Course with no heading" }
}

// The name of a set meal's dish, which may no longer be on the menu.
pub fn dish_title(menu: Menu, id: Int) -> Text {
  if menu.block(id) is some(block) { return block_title(block) }
  shelved = menu.shelf.first_where(it => it.block.id == id) else return "A deleted dish"
  block_title(shelved.block)
}
