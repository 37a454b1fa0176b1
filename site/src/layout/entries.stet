// Sets a dish, a set meal or a note as one drawing, which nothing later takes apart.
import ../rules/editions { marks_on }
import ../rules/menu { Block, Menu }
import ../rules/set_meals { offered }
import ./drawing { Drawing, Line, Role }
import ./paragraph { Word, paragraph, tied }
import ./style { alignment, caption, mark_word, styled }

// With less room than this beside the prices, they get a line of their own under the name.
const least_room_for_name = 72.0

// With less room than this, a description runs on under the price columns.
const least_room_for_description = 150.0

const leader_gap = 6.0

// `prices` is the block's row of its grid, `room` is the space before that grid's columns, and
// `printed` has the edition's blocks.
pub fn entry(
  block: Block,
  prices: Drawing,
  room: F64,
  width: F64,
  menu: Menu,
  printed: [Block],
) -> Drawing {
  if block.kind is :note { return note(block, width, menu) }

  var drawing = name_and_prices(marked_name(block, :name, menu), prices, room, width)
  text_width = if room < least_room_for_description { width } else { room }
  drawing.add(paragraph(styled(block.description, :description, menu.typeface), text_width))
  for at, dishes in offered(block, printed) {
    drawing.add_space(2)
    drawing.add(paragraph(choice_words(dishes, at == 0, menu), text_width))
  }

  if block.kind is :set_meal(_) { on_shade(drawing) } else { drawing }
}

fn note(block: Block, width: F64, menu: Menu) -> Drawing {
  var drawing =
    paragraph(marked_name(block, :name, menu), width, alignment: alignment(menu.typeface))
  for line in block.description.lines() {
    drawing.add(caption(line, :description, menu.typeface, width))
  }

  drawing
}

fn marked_name(block: Block, role: Role, menu: Menu) -> List<Word> {
  marks = marks_on(block, menu.marks).map(mark => mark_word(mark.code, menu.typeface))
  styled(block.name, role, menu.typeface) + tied(marks)
}

fn name_and_prices(name: [Word], prices: Drawing, room: F64, width: F64) -> Drawing {
  first_price = prices.runs.first() else return paragraph(name, width)
  if room < least_room_for_name {
    var stacked = paragraph(name, width)
    stacked.add(prices)
    return stacked
  }

  var drawing = paragraph(name, room)
  name_end = drawing.runs.last_where(run => run.y <= first_price.y)?.right() else 0.0
  (from, to) = (name_end + leader_gap, first_price.x - leader_gap / 2.0)
  if to - from > leader_gap {
    drawing.lines.push(Line { stroke: :leader, from, to, y: first_price.y })
  }

  drawing.runs.extend(prices.runs)
  drawing.height = max(drawing.height, prices.height)
  drawing
}

// One part of a set meal, such as "with Tea or Coffee".
fn choice_words(dishes: [Block], is_first: Bool, menu: Menu) -> List<Word> {
  var all = List<Word>()
  for at, dish in dishes {
    joiner = if at > 0 { "or" } else if is_first { "" } else { "with" }
    all += tied(styled(joiner, :joiner, menu.typeface) + marked_name(dish, :included, menu))
  }

  all
}

fn on_shade(inside: Drawing) -> Drawing {
  var drawing = Drawing { height: 5, is_shaded: true }
  drawing.add(inside)
  drawing.add_space(5)
  drawing
}
