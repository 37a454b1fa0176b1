// Sets a dish, a set meal or a note as one drawing, which nothing later takes apart.
import ../rules/editions { marks_on }
import ../rules/menu { Block, Edition, Mark, Menu }
import ../rules/offers { Offer, offered }
import ./allowance { widened }
import ./drawing { Drawing, Letter, Line, drawn, letters }
import ./paragraph { paragraph }
import ./style { alignment, caption, mark_word, styled }
import ./words { Word, spelled, tied, wording }

// With less room than this beside the prices, or too little for one of the name's words, they get a
// line of their own under the name.
const least_room_for_name = 72.0

// With less room than this, a description runs on under the price columns.
const least_room_for_description = 150.0

const leader_gap = 6.0

// A part of a set meal indents its later lines, so that they don't read as another part.
const part_hang = 14.0

// A block reads as its name and marks, its prices, its description and then a set meal's dishes.
pub spec fn reads_as(
  drawing: Drawing,
  block: Block,
  prices: [Letter],
  menu: Menu,
  edition: Edition,
  printed: [Block],
) -> Bool {
  name = name_letters(block, menu.marks)
  if block.kind is :note {
    return drawn(drawing.runs) == name + note_letters(block.description.lines())
  }

  drawn(drawing.runs)
    == name
      + prices
      + wording(block.description, :description)
      + meal_letters(offered(block, printed, edition), menu.marks)
}

spec fn name_letters(block: Block, marks: [Mark]) -> [Letter] {
  wording(block.name, :name) + mark_letters(block, marks)
}

spec fn mark_letters(block: Block, marks: [Mark]) -> [Letter] {
  marks.filter(mark => block.marks.has(mark.id)).flat_map(mark => letters(mark.code, :mark))
}

// A set meal's dish reads as its name, its size in parentheses if it has one, and its marks.
spec fn offer_letters(offer: Offer, marks: [Mark]) -> [Letter] {
  name = wording(offer.dish.name, :included)
  size = offer.size else return name + mark_letters(offer.dish, marks)
  name + wording(in_parentheses(size), :included) + mark_letters(offer.dish, marks)
}

spec fn note_letters(lines: [Str]) -> [Letter] {
  lines.flat_map(line => wording(line, :description))
}

spec fn meal_letters(parts: [List<Offer>], marks: [Mark]) -> [Letter] {
  last = parts.last() else return []
  meal_letters(parts[..parts.size - 1], marks) + part_letters(last, parts.size == 1, marks)
}

spec fn part_letters(dishes: [Offer], is_first: Bool, marks: [Mark]) -> [Letter] {
  last = dishes.last() else return []
  joiner = if dishes.size > 1 { "or" } else if is_first { "" } else { "with" }
  part_letters(dishes[..dishes.size - 1], is_first, marks)
    + wording(joiner, :joiner)
    + offer_letters(last, marks)
}

// `prices` is the block's row of its grid, `room` is the space before that grid's columns, and
// `printed` has the edition's blocks.
pub fn entry(
  block: Block,
  prices: Drawing,
  room: F64,
  width: F64,
  menu: Menu,
  edition: Edition,
  printed: [Block],
) -> Drawing {
  claim reads_as(result, block, drawn(prices.runs), menu, edition, printed)

  if block.kind is :note { return note(block, width, menu) }

  var drawing = name_and_prices(marked_name(block, menu), prices, room, width)
  text_width = if room < least_room_for_description { width } else { room }
  drawing.add(under_name(styled(block.description, :description, menu.typeface), text_width, width))
  parts = offered(block, printed, edition)
  for at, dishes in parts {
    drawing.add_space(2)
    drawing.add(under_name(part_words(dishes, at == 0, menu), text_width, width, hang: part_hang))
  }

  if block.kind is :set_meal(_) { on_shade(drawing) } else { drawing }
}

// Text runs on under the price columns if one of its words would be cut in the `room` before them.
fn under_name(all: [Word], room: F64, width: F64, hang: F64 = 0.0) -> Drawing {
  claim drawn(result.runs) == spelled(all)

  narrow = paragraph(all, room, hang: hang)
  if narrow.cut_words.is_empty() or room == width {
    narrow
  } else {
    widened(paragraph(all, width, hang: hang), narrow)
  }
}

fn note(block: Block, width: F64, menu: Menu) -> Drawing {
  claim drawn(result.runs)
    == name_letters(block, menu.marks) + note_letters(block.description.lines())

  var drawing = paragraph(marked_name(block, menu), width, alignment: alignment(menu.typeface))
  lines = block.description.lines()
  for at, line in lines {
    invariant drawn(drawing.runs) == name_letters(block, menu.marks) + note_letters(lines[..at])

    drawing.add(caption(line, :description, menu.typeface, width))
  }

  drawing
}

fn marked_name(block: Block, menu: Menu) -> List<Word> {
  claim spelled(result) == name_letters(block, menu.marks)

  styled(block.name, :name, menu.typeface) + mark_words(block, menu)
}

fn offer_words(offer: Offer, menu: Menu) -> List<Word> {
  claim spelled(result) == offer_letters(offer, menu.marks)

  var all = styled(offer.dish.name, :included, menu.typeface)
  if offer.size is some(size) {
    all += styled(in_parentheses(size), :included, menu.typeface)
  }

  all + mark_words(offer.dish, menu)
}

fn in_parentheses(size: Str) -> Text {
  claim result == "({size})"

  "({size})"
}

fn mark_words(block: Block, menu: Menu) -> List<Word> {
  claim spelled(result) == mark_letters(block, menu.marks)

  own = marks_on(block, menu.marks)
  marks = own.map(mark => mark_word(mark.code, menu.typeface))
  proof flat_map_same(
    marks,
    word => letters(word.text, word.role),
    own,
    mark => letters(mark.code, :mark),
  )
  tied(marks)
}

fn name_and_prices(name: [Word], prices: Drawing, room: F64, width: F64) -> Drawing {
  claim drawn(result.runs) == spelled(name) + drawn(prices.runs)

  first_price = prices.runs.first() else return paragraph(name, width)
  if room < least_room_for_name { return paragraph(name, width).above(prices) }
  var drawing = paragraph(name, room)
  if not drawing.cut_words.is_empty() {
    return widened(paragraph(name, width).above(prices), drawing)
  }

  name_end = drawing.runs.last_where(run => run.y <= first_price.y)?.right() else 0.0
  (from, to) = (name_end + leader_gap, first_price.x - leader_gap / 2.0)
  if to - from > leader_gap {
    drawing.lines.push(Line { stroke: :leader, from, to, y: first_price.y })
  }

  drawing.runs.extend(prices.runs)
  drawing.height = max(drawing.height, prices.height)
  drawing
}

// One part of a set meal, such as "with Tea or Coffee".
fn part_words(dishes: [Offer], is_first: Bool, menu: Menu) -> List<Word> {
  claim spelled(result) == part_letters(dishes, is_first, menu.marks)

  var all = List<Word>()
  for at, dish in dishes {
    invariant spelled(all) == part_letters(dishes[..at], is_first, menu.marks)

    joiner = if at > 0 { "or" } else if is_first { "" } else { "with" }
    all += tied(styled(joiner, :joiner, menu.typeface) + offer_words(dish, menu))
  }

  all
}

fn on_shade(inside: Drawing) -> Drawing {
  var drawing = Drawing { height: 5, is_shaded: true }
  drawing.add(inside)
  drawing.add_space(5)
  drawing
}
