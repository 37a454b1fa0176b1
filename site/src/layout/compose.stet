// Lays an edition out on pages: it picks the size of the type, and then fills the columns.
import ../rules/balance { Span, are_best_breaks, column_ends, deal_out, start_of }
import ../rules/editions { legend, printed_blocks, printed_courses }
import ../rules/menu { Edition, Menu, in_order }
import ./columns { Column, bodies_in, is_stacked, stack_columns }
import ./paging { slots_for }
import ./sheet { Sheet, draws_legend, room_of }
import ./strip { Piece, are_whole, height_of, spans_of, strip }
import ./type_size { best_zoom }

pub data Layout { edition: Edition, sheet: Sheet, columns: List<Column> }

// The columns are these pieces, divided at `ends`.
spec fn has_breaks_at(ends: [Int], pieces: [Piece], layout: Layout) -> Bool {
  layout.columns.size == ends.size and every at, column in layout.columns {
    from = start_of(at, ends)
    0 <= from <= ends[at] <= pieces.size
      and is_stacked(
        column,
        pieces[from..ends[at]],
        layout.sheet.column_top(at),
        layout.sheet.room(at),
      )
  }
}

pub fn compose(menu: Menu, edition: Edition) -> Layout {
  // Reading down each column in turn gives each of the edition's blocks once, in the menu's order.
  claim result.columns.flat_map(column => column.entries.map(entry => entry.block))
    == in_order(printed_courses(menu, edition)).map(block => block.id)

  // Each of those entries has the whole of its block.
  claim if printed_blocks(menu, edition) returns printed {
    are_whole(bodies_in(result.columns), printed, menu, edition, printed)
  }

  // The columns are the edition's strip, divided at the best breaks.
  claim if strip(
    printed_courses(menu, edition),
    menu,
    edition,
    result.sheet.column_width(),
  ) returns whole
      and spans_of(whole) returns measured
      and slots_for(measured, result.sheet) returns slots {
    any ends: List<Int> {
      are_best_breaks(measured, slots, ends) and has_breaks_at(ends, whole, result)
    }
  }

  // Only a block that has a column to itself can run past the end of it.
  claim every at, column in result.columns {
    column.entries.size <= 1 or column.bottom <= result.sheet.column_top(at) + result.sheet.room(at)
  }

  // Nothing runs over the legend if it would fit a column of a later page.
  claim every at, column in result.columns {
    if column.bottom > result.sheet.column_top(at) + result.sheet.room(at) {
      column.bottom - result.sheet.column_top(at) > result.sheet.room(result.sheet.column_count)
    }
  }

  claim draws_legend(result.sheet.foot, legend(menu, edition), menu.footer)

  courses = printed_courses(menu, edition)
  sheet = Sheet.new(menu, edition, best_zoom(courses, menu, edition))
  pieces = strip(courses, menu, edition, sheet.column_width())
  spans = spans_of(pieces)
  ends = best_breaks(spans, sheet)
  shares = deal_out(pieces, ends)
  prove every at, share in shares { fits_if_it_can(height_of(share), sheet, at) }
  Layout { edition, columns: stack_columns(shares, sheet), sheet }
}

// A column of this height is within its room, unless a later page's wouldn't hold it either.
spec fn fits_if_it_can(height: Int, sheet: Sheet, column: Int) -> Bool {
  height <= room_of(sheet, column) or height > room_of(sheet, sheet.column_count)
}

fn best_breaks(spans: [Span], sheet: Sheet) -> List<Int> {
  require sheet.column_count > 0
  claim every at, end in result {
    from = start_of(at, result)
    from == end or fits_if_it_can(spans[end - 1].bottom - spans[from].top, sheet, at)
  }

  column_ends(spans, slots_for(spans, sheet))
}

pub fn Layout.page_count(self) -> Size { @columns.size / @sheet.column_count }

pub fn Layout.columns_on(self, page: Int) -> [Column] {
  @columns[page * @sheet.column_count..(page + 1) * @sheet.column_count]
}

pub fn Layout.page_of(self, block: Int) -> Int? {
  (try @columns.find_where(column => column.entries.any(entry => entry.block == block)))
    / @sheet.column_count
}
