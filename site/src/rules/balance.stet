// Picks the column breaks. The menu is first set as one long strip, which this divides.

part proofs/balance

// A stretch of the strip with no break in it. `top` is where a column that began with it would
// start, which allows for the headings that it would have to repeat. `penalty` counts against a
// break there.
pub data Span { top: Int, bottom: Int, penalty: Int = 0 }

// `target` is the height that the column would have if the strip could break anywhere. With a
// `limit`, it may only take the spans before that one.
pub data Slot { room: Int, target: Int, limit: Size? = none }

fn Slot.latest_end(self, from: Int, count: Int) -> Int { max(from, min(count, @limit else count)) }

// A way to divide the strip. Each column takes the spans up to its entry in `ends`.
data Plan { ends: List<Int>, crowding: Int, overflow: Int, unevenness: Int }

// A column keeps to its limit, and is only empty if the spans that it may take have run out.
pub spec fn may_take(slot: Slot, from: Int, end: Int, count: Int) -> Bool {
  0 <= from <= end <= count
    and (from == end or end <= (slot.limit else count))
    and (from < end or end == count or end >= (slot.limit else count))
}

// Whether `ends` deals out the spans `from..count` to these slots.
spec fn are_breaks(from: Int, count: Int, slots: [Slot], ends: [Int]) -> Bool {
  end = ends.first() else return from == count
  slot = slots.first() else return false
  may_take(slot, from, end, count) and are_breaks(end, count, slots[1..], ends[1..])
}

// How far the columns with several spans run past their room, then how far all of them do, and then
// how uneven they are. These compare in that order, so nothing is pushed off the page for the sake
// of a span that's too tall, and no amount of evenness makes up for running off the page.
spec fn badness(spans: [Span], slots: [Slot], from: Int, ends: [Int]) -> (Int, Int, Int) {
  claim result.0 >= 0

  slot = slots.first() else return (0, 0, 0)
  end = ends.first() else return (0, 0, 0)
  first = column_badness(spans, slot, from, end)
  rest = badness(spans, slots[1..], end, ends[1..])
  (first.0 + rest.0, first.1 + rest.1, first.2 + rest.2)
}

spec fn column_badness(spans: [Span], slot: Slot, from: Int, end: Int) -> (Int, Int, Int) {
  is_used = 0 <= from < end <= spans.size
  height = if is_used { spans[end - 1].bottom - spans[from].top } else { 0 }
  penalty = if is_used { spans[from].penalty } else { 0 }
  overflow = max(0, height - slot.room)
  crowding = if end - from > 1 { overflow } else { 0 }
  (crowding, overflow, (height - slot.target) * (height - slot.target) + penalty)
}

pub spec fn are_best_breaks(spans: [Span], slots: [Slot], ends: [Int]) -> Bool {
  ends.size == slots.size and are_breaks(0, spans.size, slots, ends) and every other: List<Int> {
    if other.size == slots.size and are_breaks(0, spans.size, slots, other) {
      badness(spans, slots, 0, ends) <= badness(spans, slots, 0, other)
    }
  }
}

// A column is within its room, unless it has just one span.
pub spec fn fits(spans: [Span], from: Int, end: Int, room: Int) -> Bool {
  not (0 <= from < end - 1 < spans.size) or spans[end - 1].bottom - spans[from].top <= room
}

// There's a way to divide the spans from `from` on, in which every column fits.
pub spec fn can_fit(spans: [Span], slots: [Slot], from: Int) -> Bool {
  if from == spans.size { return true }
  slot = slots.first() else return false
  any end in from..=spans.size {
    may_take(slot, from, end, spans.size)
      and fits(spans, from, end, slot.room)
      and can_fit(spans, slots[1..], end)
  }
}

// Where a column begins.
pub spec fn start_of(column: Int, ends: [Int]) -> Int { ends.get(column - 1) else 0 }

// Where each column ends.
pub fn column_ends(spans: [Span], slots: [Slot]) -> List<Int> {
  require slots.last() is some(last) and last.limit is none
  claim result.size == slots.size and start_of(result.size, result) == spans.size by {
    each_column_is_allowed(0, spans.size, slots, result, result.size - 1)
  }

  claim every at, end in result { may_take(slots[at], start_of(at, result), end, spans.size) } by {
    each_column_is_allowed(0, spans.size, slots, result, at)
  }

  // There's no better way to divide the strip.
  claim are_best_breaks(spans, slots, result)

  // If there's any way for every column to fit, then they all do.
  claim every at, end in result {
    if can_fit(spans, slots, 0) { fits(spans, start_of(at, result), end, slots[at].room) }
  } by {
    uncrowded_column_fits(spans, slots, 0, result, at)
  }

  best_plans(spans, slots)[0].ends
}

// For each span, the best plan that puts it and all that follow it in these slots.
fn best_plans(spans: [Span], slots: [Slot]) -> List<Plan> {
  require slots.last() is some(last) and last.limit is none
  claim result.size == spans.size + 1
  claim every from, plan in result { is_best(plan, spans, slots, from) }
  claim every from, plan in result { plan.crowding == 0 or not can_fit(spans, slots, from) }

  if slots.size == 1 {
    nothing = Plan { ends: [], crowding: 0, overflow: 0, unevenness: 0 }
    return List.filled_by(
      spans.size + 1,
      from => after_column(nothing, spans, slots[0], from, spans.size),
    )
  }

  rests = best_plans(spans, slots[1..])
  List.filled_by(spans.size + 1, from => best_plan(spans, slots, from, rests))
}

spec fn is_best(plan: Plan, spans: [Span], slots: [Slot], from: Int) -> Bool {
  plan.ends.size == slots.size
    and are_breaks(from, spans.size, slots, plan.ends)
    and (plan.crowding, plan.overflow, plan.unevenness) == badness(spans, slots, from, plan.ends)
    and every other: List<Int> {
      if other.size == slots.size and are_breaks(from, spans.size, slots, other) {
        (plan.crowding, plan.overflow, plan.unevenness) <= badness(spans, slots, from, other)
      }
    }
}

// Tries every end for the first column, given the best plans for the columns after it.
fn best_plan(spans: [Span], slots: [Slot], from: Int, rests: [Plan]) -> Plan {
  require not slots.is_empty() and 0 <= from <= spans.size and rests.size == spans.size + 1
  proved require every end, rest in rests { is_best(rest, spans, slots[1..], end) }
  proved require every end, rest in rests {
    rest.crowding == 0 or not can_fit(spans, slots[1..], end)
  }

  claim is_best(result, spans, slots, from)
  claim result.crowding == 0 or not can_fit(spans, slots, from)

  latest = slots[0].latest_end(from, spans.size)
  earliest = min(from + 1, latest)
  var best_end = earliest, least = cost(rests[earliest], spans, slots[0], from, earliest)
  for end in earliest + 1..latest + 1 {
    invariant earliest <= best_end <= latest
    invariant least == cost(rests[best_end], spans, slots[0], from, best_end)
    invariant every past in earliest..end {
      least <= cost(rests[past], spans, slots[0], from, past)
    }

    tried = cost(rests[end], spans, slots[0], from, end)

    // A tie goes to the later end, which leaves the earlier column the longer.
    if tried <= least { (best_end, least) = (end, tried) }
  }

  plan = after_column(rests[best_end], spans, slots[0], from, best_end)

  // Any other plan is a first column that was tried, and then a rest that's no better than `rests`.
  prove plan.ends[1..] == rests[best_end].ends and least == badness(spans, slots, from, plan.ends)
  plan
}

// The plan that has a column of the spans `from..end`, and then goes on as `rest` does.
fn after_column(rest: Plan, spans: [Span], slot: Slot, from: Int, end: Int) -> Plan {
  (crowding, overflow, unevenness) = cost(rest, spans, slot, from, end)
  Plan { ends: [end] + rest.ends, crowding, overflow, unevenness }
}

fn cost(rest: Plan, spans: [Span], slot: Slot, from: Int, end: Int) -> (Int, Int, Int) {
  require 0 <= from <= end <= spans.size
  spec column = column_badness(spans, slot, from, end)
  claim result == (rest.crowding + column.0, rest.overflow + column.1, rest.unevenness + column.2)

  if from == end {
    return (
      rest.crowding,
      rest.overflow + max(0, -slot.room),
      rest.unevenness + slot.target * slot.target,
    )
  }

  height = spans[end - 1].bottom - spans[from].top
  miss = height - slot.target
  over = max(0, height - slot.room)
  (
    rest.crowding + if end > from + 1 { over } else { 0 },
    rest.overflow + over,
    rest.unevenness + miss * miss + spans[from].penalty,
  )
}

// Deals the items out to their columns.
pub fn deal_out<T: Copy + Equal>(items: [T], ends: [Int]) -> List<List<T>> {
  proved require start_of(ends.size, ends) == items.size
  proved require every at, end in ends { 0 <= start_of(at, ends) <= end <= items.size }
  claim result.size == ends.size

  // Reading down each column in turn gives every item, once, whole and in order.
  claim identical(result.flat_map(column => column), items)
  claim every at, end in ends {
    0 <= start_of(at, ends) <= end <= items.size
      and identical(result[at], items[start_of(at, ends)..end])
  }

  var columns = List<List<T>>(), from = 0
  for at, end in ends {
    invariant from == start_of(at, ends) and columns.size == at
    invariant identical(columns.flat_map(column => column), items[..from])

    columns.push(items[from..end])
    from = end
  }

  columns
}
