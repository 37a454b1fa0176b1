// The parts of a page that are outside its columns, and the room that they leave.
import ../rules/editions { legend }
import ../rules/menu { Edition, Mark, Menu }
import ./drawing { Drawing, Letter, drawn, letters }
import ./paragraph { paragraph }
import ./style { alignment, caption, mark_word, styled }
import ./words { Word, after_gap, spelled, tied, wording }

const gutter = 28.0

// Larger type is had by laying out a smaller sheet, and enlarging all of it to `zoom` percent.
pub data Sheet {
  zoom: Int,
  width: F64,
  height: F64,
  margin: Int,
  column_count: Int,
  // The masthead is on the first page, and the foot is on every one.
  masthead: Drawing,
  foot: Drawing,
}

spec fn explanation(mark: Mark) -> [Letter] {
  letters(mark.code, :mark) + wording(mark.meaning, :legend)
}

// The foot reads each mark of the legend and its meaning, then the footer, and nothing else.
pub spec fn draws_legend(drawing: Drawing, marks: [Mark], footer: Str) -> Bool {
  drawn(drawing.runs) == marks.flat_map(mark => explanation(mark)) + wording(footer, :footer)
}

pub fn Sheet.new(menu: Menu, edition: Edition, zoom: Int) -> Sheet {
  claim draws_legend(result.foot, legend(menu, edition), menu.footer)

  setup = menu.setup(edition)
  width = F64(setup.paper.width * 100) / F64(zoom)
  margin = (if setup.paper.width < 500 { 32 } else { 44 }) * 100 / zoom
  inside = width - F64(2 * margin)
  Sheet {
    zoom,
    width,
    height: F64(setup.paper.height * 100) / F64(zoom),
    margin,
    column_count: setup.column_count(),
    masthead: masthead(menu, edition, inside),
    foot: foot(menu, edition, inside),
  }
}

pub fn Sheet.column_width(self) -> F64 {
  (@width - F64(2 * @margin) + gutter) / F64(@column_count) - gutter
}

// Columns are numbered straight through the pages.
pub fn Sheet.column_left(self, column: Int) -> F64 {
  F64(@margin) + F64(column % @column_count) * (@column_width() + gutter)
}

pub fn Sheet.column_top(self, column: Int) -> Int {
  @margin + if column < @column_count { @masthead.height } else { 0 }
}

pub fn Sheet.foot_top(self) -> Int { @height.to_int_clamped(0, 10_000) - @margin - @foot.height }

// What the margins, the foot and the first page's masthead leave for a column.
pub spec fn room_of(sheet: Sheet, column: Int) -> Int {
  above = if column < sheet.column_count { sheet.masthead.height } else { 0 }
  max(1, sheet.height.to_int_clamped(0, 10_000) - 2 * sheet.margin - above - sheet.foot.height)
}

pub fn Sheet.room(self, column: Int) -> Int {
  claim result == room_of(self, column)

  max(1, @foot_top() - @column_top(column))
}

fn masthead(menu: Menu, edition: Edition, width: F64) -> Drawing {
  var drawing = caption(menu.title, :title, menu.typeface, width)
  drawing.add(caption(menu.tagline, :tagline, menu.typeface, width))
  drawing.add_space(9)
  hours = after_gap(8.0, styled(menu.setup(edition).hours, :tagline, menu.typeface))
  line = styled(edition.label, :edition, menu.typeface) + hours
  drawing.add(paragraph(line, width, alignment: alignment(menu.typeface)))
  drawing.add_space(22)
  drawing
}

fn foot(menu: Menu, edition: Edition, width: F64) -> Drawing {
  claim draws_legend(result, legend(menu, edition), menu.footer)

  marks = legend(menu, edition)
  var entries = List<Word>()
  for at, mark in marks {
    invariant spelled(entries) == marks[..at].flat_map(it => explanation(it))

    entries += legend_entry(mark, menu)
  }

  var text = paragraph(entries, width, alignment: alignment(menu.typeface))
  text.add_space(3)
  text.add(caption(menu.footer, :footer, menu.typeface, width))
  if text.runs.is_empty() { return Drawing {} }

  var drawing = Drawing { height: 14 }
  drawing.add_rule(width)
  drawing.add_space(8)
  drawing.above(text)
}

fn legend_entry(mark: Mark, menu: Menu) -> List<Word> {
  claim spelled(result) == explanation(mark)

  code = after_gap(12.0, [mark_word(mark.code, menu.typeface)])
  tied(code + after_gap(3.5, styled(mark.meaning, :legend, menu.typeface)))
}
