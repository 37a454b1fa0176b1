// Lays an edition out on pages: it picks the size of the type, and then fills the columns.
import ../rules/balance {
  Slot, Span, are_best_breaks, can_fit, column_ends, deal_out, fits, may_take, start_of,
}
import ../rules/editions { legend, printed_blocks, printed_courses }
import ../rules/menu { Course, Edition, Menu, in_order }
import ./columns { Column, bodies_in, is_stacked, stack_columns }
import ./drawing { CutWord, Drawing }
import ./sheet { Sheet, draws_legend, room_of }
import ./strip { Piece, are_whole, height_of, spans_of, strip }

part proofs/compose

const zoom_step = 3

// Type isn't enlarged if that would leave columns narrower than this, where names break badly.
const comfortable_width = 160.0

const endless_width = 100_000.0

pub data Layout { edition: Edition, sheet: Sheet, columns: List<Column> }

// The columns are these pieces, divided at `ends`.
spec fn has_breaks_at(ends: [Int], pieces: [Piece], layout: Layout) -> Bool {
  layout.columns.size == ends.size and every at, column in layout.columns {
    from = start_of(at, ends)
    0 <= from <= ends[at] <= pieces.size
      and is_stacked(
        column,
        pieces[from..ends[at]],
        layout.sheet.column_top(at),
        layout.sheet.room(at),
      )
  }
}

pub fn compose(menu: Menu, edition: Edition) -> Layout {
  // Reading down each column in turn gives each of the edition's blocks once, in the menu's order.
  claim result.columns.flat_map(column => column.entries.map(entry => entry.block))
    == in_order(printed_courses(menu, edition)).map(block => block.id)

  // Each of those entries has the whole of its block.
  claim if printed_blocks(menu, edition) returns printed {
    are_whole(bodies_in(result.columns), printed, menu, edition, printed)
  }

  // The columns are the edition's strip, divided at the best breaks.
  claim if strip(
    printed_courses(menu, edition),
    menu,
    edition,
    result.sheet.column_width(),
  ) returns whole
      and spans_of(whole) returns measured
      and slots_for(measured, result.sheet) returns slots {
    any ends: List<Int> {
      are_best_breaks(measured, slots, ends) and has_breaks_at(ends, whole, result)
    }
  }

  // Only a block that has a column to itself can run past the end of it.
  claim every at, column in result.columns {
    column.entries.size <= 1 or column.bottom <= result.sheet.column_top(at) + result.sheet.room(at)
  }

  // Nothing runs over the legend if it would fit a column of a later page.
  claim every at, column in result.columns {
    if column.bottom > result.sheet.column_top(at) + result.sheet.room(at) {
      column.bottom - result.sheet.column_top(at) > result.sheet.room(result.sheet.column_count)
    }
  }

  claim draws_legend(result.sheet.foot, legend(menu, edition), menu.footer)

  courses = printed_courses(menu, edition)
  sheet = Sheet.new(menu, edition, best_zoom(courses, menu, edition))
  pieces = strip(courses, menu, edition, sheet.column_width())
  spans = spans_of(pieces)
  ends = best_breaks(spans, sheet)
  shares = deal_out(pieces, ends)
  prove every at, share in shares { fits_if_it_can(height_of(share), sheet, at) }
  Layout { edition, columns: stack_columns(shares, sheet), sheet }
}

// A column of this height is within its room, unless a later page's wouldn't hold it either.
spec fn fits_if_it_can(height: Int, sheet: Sheet, column: Int) -> Bool {
  height <= room_of(sheet, column) or height > room_of(sheet, sheet.column_count)
}

fn best_breaks(spans: [Span], sheet: Sheet) -> List<Int> {
  require sheet.column_count > 0
  claim every at, end in result {
    from = start_of(at, result)
    from == end or fits_if_it_can(spans[end - 1].bottom - spans[from].top, sheet, at)
  }

  column_ends(spans, slots_for(spans, sheet))
}

pub fn Layout.page_count(self) -> Size { @columns.size / @sheet.column_count }

pub fn Layout.columns_on(self, page: Int) -> [Column] {
  @columns[page * @sheet.column_count..(page + 1) * @sheet.column_count]
}

pub fn Layout.page_of(self, block: Int) -> Int? {
  (try @columns.find_where(column => column.entries.any(entry => entry.block == block)))
    / @sheet.column_count
}

// The largest type that takes no more pages than the smallest would, and cuts no other words.
fn best_zoom(courses: [Course], menu: Menu, edition: Edition) -> Int {
  text_size = menu.setup(edition).text_size
  larger = List.filled_by(
    (text_size.most - text_size.least) / zoom_step,
    at => text_size.least + (at + 1) * zoom_step,
  )
  if larger.is_empty() { return text_size.least }
  smallest = Sheet.new(menu, edition, text_size.least)
  least = try_out(smallest, courses, menu, edition) else return text_size.least

  // A size may fit when a smaller one doesn't, as descriptions widen to run under the prices, so
  // they're all tried. Most are ruled out without being set.
  unbroken = strip(courses, menu, edition, endless_width)
  larger.last_where(zoom => {
    sheet = Sheet.new(menu, edition, zoom)
    pages_needed(least_spans(unbroken, sheet.column_width()), sheet) <= least.pages
      and try_out(sheet, courses, menu, edition) is some(trial)
      and trial.pages <= least.pages
      and trial.cut_words.all(it => least.cut_words.has(it))
  }) else text_size.least
}

// The least room that these pieces could take, once their descriptions were broken to this width.
fn least_spans(unbroken: [Piece], width: F64) -> List<Span> {
  var spans = spans_of(unbroken), growth = 0
  for at, edit span in spans {
    span.top += growth
    for run in unbroken[at].body.runs {
      if run.role != :description { continue }

      // Each break saves a space, which is never as wide as the font's size.
      breaks = (run.width / (width + run.font.size)).floor().to_int() else panic("it has no width")
      growth += breaks * run.font.line_height()
    }

    span.bottom += growth
  }

  spans
}

// What comes of setting an edition in one size of type.
data Trial { pages: Int, cut_words: Set<CutWord> }

// This is none if the type is too large for the columns.
fn try_out(sheet: Sheet, courses: [Course], menu: Menu, edition: Edition) -> Trial? {
  if sheet.zoom > 100 and sheet.column_width() < comfortable_width { return none }
  pieces = strip(courses, menu, edition, sheet.column_width())
  (page, spans) = without_savings(sheet, pieces)
  if spans.any(span => span.bottom - span.top > page.room(0)) { return none }
  in_columns = pieces.flat_map(piece => piece.lead.cut_words + piece.body.cut_words)
  Trial {
    pages: pages_needed(spans, page),
    cut_words: Set.of(sheet.masthead.cut_words + in_columns + sheet.foot.cut_words),
  }
}

// The lines that are saved by keeping a long word whole don't count in choosing the size. Otherwise
// they'd enlarge a page on which every word fits its line, to a size at which one doesn't.
fn without_savings(sheet: Sheet, pieces: [Piece]) -> (Sheet, List<Span>) {
  spaces = pieces.map(piece => Piece {
    ..piece,
    body: space_for(piece.body),
    lead: space_for(piece.lead),
    lead_at_top: space_for(piece.lead_at_top),
  })

  (
    Sheet { ..sheet, masthead: space_for(sheet.masthead), foot: space_for(sheet.foot) },
    spans_of(spaces),
  )
}

fn space_for(drawing: Drawing) -> Drawing {
  Drawing { height: drawing.height + drawing.height_saved }
}

// The last column that's used if each is filled to the brim, once `column` has the spans
// `first..at`.
spec fn last_column(
  spans: [Span],
  sheet: Sheet,
  held: Size?,
  column: Int,
  first: Int,
  at: Int,
) -> Int {
  decreases spans.size - at
  claim result >= column

  if not (0 <= column and 0 <= first <= at < spans.size) { return column }
  if held == at and column < sheet.column_count {
    last_column(spans, sheet, held, sheet.column_count, at, at + 1)
  } else if fits(spans, first, at + 1, room_of(sheet, column)) {
    last_column(spans, sheet, held, column, first, at + 1)
  } else {
    last_column(spans, sheet, held, column + 1, at, at + 1)
  }
}

// Counts pages by filling each column to the brim. The span that's `held` back ends the first page.
fn pages_needed(spans: [Span], sheet: Sheet, held: Size? = none) -> Int {
  claim if sheet.column_count > 0 {
    result == last_column(spans, sheet, held, 0, 0, 0) / sheet.column_count + 1
  }

  var column = 0, first = 0
  for at, span in spans {
    invariant 0 <= column and 0 <= first <= at

    if held == at and column < sheet.column_count {
      (column, first) = (sheet.column_count, at)
    } else if at > first and span.bottom - spans[first].top > sheet.room(column) {
      (column, first) = (column + 1, at)
    }
  }

  column / sheet.column_count + 1
}

// The first span that's too tall to go under the masthead, but would fit on a later page.
fn held_back(spans: [Span], sheet: Sheet) -> Size? {
  (first_room, later_room) = (sheet.room(0), sheet.room(sheet.column_count))
  spans.find_where(span => first_room < span.bottom - span.top <= later_room)
}

// Each column is to take a share of the strip that's in proportion to its room.
fn slots_for(spans: [Span], sheet: Sheet) -> List<Slot> {
  claim every column, slot in result { slot.room == sheet.room(column) }
  claim every column, slot in result {
    slot.limit == if column < sheet.column_count { held_back(spans, sheet) } else { none }
  }

  claim if sheet.column_count > 0 { can_fit(spans, result, 0) }
  claim if spans.first() is some(first) and spans.last() is some(last) {
    every slot in result {
      slot.target == (last.bottom - first.top) * slot.room / result.sum(it => it.room)
    }
  }

  held = held_back(spans, sheet)
  rooms = List.filled_by(
    pages_needed(spans, sheet, held: held) * sheet.column_count,
    column => sheet.room(column),
  )
  length = (spans.last()?.bottom else 0) - (spans.first()?.top else 0)
  slots = List.filled_by(rooms.size, column => {
    room = rooms[column]
    limit = if column < sheet.column_count { held } else { none }
    Slot { room, target: length * room / rooms.sum(), limit }
  })

  proof if sheet.column_count > 0 { filling_fits(spans, sheet, held, slots, 0, 0, 0) }
  slots
}
