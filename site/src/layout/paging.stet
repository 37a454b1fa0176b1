// Counts the pages that a strip needs, and gives each of their columns its share of it.
import ../rules/balance { Slot, Span, can_fit, fits }
import ./sheet { Sheet, room_of }

part proofs/paging

// The last column that's used if each is filled to the brim, once `column` has the spans
// `first..at`.
spec fn last_column(
  spans: [Span],
  sheet: Sheet,
  held: Size?,
  column: Int,
  first: Int,
  at: Int,
) -> Int {
  decreases spans.size - at
  claim result >= column

  if not (0 <= column and 0 <= first <= at < spans.size) { return column }
  if held == at and column < sheet.column_count {
    last_column(spans, sheet, held, sheet.column_count, at, at + 1)
  } else if fits(spans, first, at + 1, room_of(sheet, column)) {
    last_column(spans, sheet, held, column, first, at + 1)
  } else {
    last_column(spans, sheet, held, column + 1, at, at + 1)
  }
}

// Counts pages by filling each column to the brim. The span that's `held` back ends the first page.
pub fn pages_needed(spans: [Span], sheet: Sheet, held: Size? = none) -> Int {
  claim if sheet.column_count > 0 {
    result == last_column(spans, sheet, held, 0, 0, 0) / sheet.column_count + 1
  }

  var column = 0, first = 0
  for at, span in spans {
    invariant 0 <= column and 0 <= first <= at

    if held == at and column < sheet.column_count {
      (column, first) = (sheet.column_count, at)
    } else if at > first and span.bottom - spans[first].top > sheet.room(column) {
      (column, first) = (column + 1, at)
    }
  }

  column / sheet.column_count + 1
}

// The first span that's too tall to go under the masthead, but would fit on a later page.
fn held_back(spans: [Span], sheet: Sheet) -> Size? {
  (first_room, later_room) = (sheet.room(0), sheet.room(sheet.column_count))
  spans.find_where(span => first_room < span.bottom - span.top <= later_room)
}

// Each column is to take a share of the strip that's in proportion to its room.
pub fn slots_for(spans: [Span], sheet: Sheet) -> List<Slot> {
  claim every column, slot in result { slot.room == sheet.room(column) }
  claim every column, slot in result {
    slot.limit == if column < sheet.column_count { held_back(spans, sheet) } else { none }
  }

  claim if sheet.column_count > 0 { can_fit(spans, result, 0) }
  claim if spans.first() is some(first) and spans.last() is some(last) {
    every slot in result {
      slot.target == (last.bottom - first.top) * slot.room / result.sum(it => it.room)
    }
  }

  held = held_back(spans, sheet)
  rooms = List.filled_by(
    pages_needed(spans, sheet, held: held) * sheet.column_count,
    column => sheet.room(column),
  )
  length = (spans.last()?.bottom else 0) - (spans.first()?.top else 0)
  slots = List.filled_by(rooms.size, column => {
    room = rooms[column]
    limit = if column < sheet.column_count { held } else { none }
    Slot { room, target: length * room / rooms.sum(), limit }
  })

  proof if sheet.column_count > 0 { filling_fits(spans, sheet, held, slots, 0, 0, 0) }
  slots
}
