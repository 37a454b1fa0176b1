part of compose

proof fn filling_fits(
  spans: [Span],
  sheet: Sheet,
  slots: [Slot],
  column: Int,
  first: Int,
  at: Int,
) {
  require every index, slot in slots { slot.room == room_of(sheet, index) }
  require 0 <= column <= first <= at <= spans.size
    and fits(spans, first, at, room_of(sheet, column))
  require last_column(spans, sheet, column, first, at) < slots.size
  decreases spans.size - at
  claim can_fit(spans, slots[column..], first)

  // It follows the filling a span at a time, and each column that it ends is one that fits.
  if at == spans.size { return }
  if fits(spans, first, at + 1, room_of(sheet, column)) {
    filling_fits(spans, sheet, slots, column, first, at + 1)
  } else {
    filling_fits(spans, sheet, slots, column + 1, at, at + 1)
  }
}
