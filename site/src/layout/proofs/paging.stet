part of paging

proof fn filling_fits(
  spans: [Span],
  sheet: Sheet,
  held: Size?,
  slots: [Slot],
  column: Int,
  first: Int,
  at: Int,
) {
  require every index, slot in slots { slot.room == room_of(sheet, index) }
  require every index, slot in slots {
    slot.limit == if index < sheet.column_count { held } else { none }
  }

  require if column < sheet.column_count and held is some(limit) { at <= limit < spans.size }
  require 0 <= column
    and 0 <= first <= at <= spans.size
    and fits(spans, first, at, room_of(sheet, column))
  require last_column(spans, sheet, held, column, first, at) < slots.size
  decreases (spans.size - at, max(0, sheet.column_count - column))
  claim can_fit(spans, slots[column..], first)

  // It follows the filling a span at a time, and each column that it ends is one that fits.
  if at == spans.size { return }
  if held == at and column < sheet.column_count {
    filling_fits(spans, sheet, held, slots, column + 1, at, at)
  } else if fits(spans, first, at + 1, room_of(sheet, column)) {
    filling_fits(spans, sheet, held, slots, column, first, at + 1)
  } else {
    filling_fits(spans, sheet, held, slots, column + 1, at, at + 1)
  }
}
