part of balance

proof fn uncrowded_column_fits(spans: [Span], slots: [Slot], from: Int, ends: [Int], at: Int) {
  require 0 <= at < ends.size
    and ends.size == slots.size
    and badness(spans, slots, from, ends).0 == 0
  claim fits(spans, ends.get(at - 1) else from, ends[at], slots[at].room)

  if at > 0 {
    uncrowded_column_fits(spans, slots[1..], ends[0], ends[1..], at - 1)
  }
}

proof fn each_column_is_allowed(from: Int, count: Int, slots: [Slot], ends: [Int], at: Int) {
  require 0 <= at < ends.size and ends.size == slots.size and are_breaks(from, count, slots, ends)
  claim may_take(slots[at], ends.get(at - 1) else from, ends[at], count)
  claim at < ends.size - 1 or ends[at] == count

  if at > 0 {
    each_column_is_allowed(ends[0], count, slots[1..], ends[1..], at - 1)
  }
}
