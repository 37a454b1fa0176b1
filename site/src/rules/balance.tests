fn strip(heights: [Int]) -> List<Span> {
  var spans = List<Span>(), top = 0
  for height in heights {
    spans.push(Span { top, bottom: top + height })
    top += height
  }

  spans
}

fn equal_slots(count: Size, target: Int) -> List<Slot> {
  List.filled(count, Slot { room: 1000, target })
}

test "columns are evened by height, and not by the number of dishes" {
  expect column_ends(strip([60, 20, 20, 20]), equal_slots(2, 60)) == [1, 4]
  expect column_ends(strip([10, 40, 30, 20, 50]), equal_slots(3, 50)) == [2, 4, 5]
}

test "a tie leaves the first column the longer" {
  expect column_ends(strip([20, 20, 20]), equal_slots(2, 30)) == [2, 3]
}

test "spare columns come last" {
  expect column_ends(strip([30]), equal_slots(3, 10)) == [1, 1, 1]
  expect column_ends([], equal_slots(2, 0)) == [0, 0]
}

test "fitting the page matters more than being even" {
  slots = [Slot { room: 39, target: 40 }, Slot { room: 60, target: 40 }]
  expect column_ends(strip([20, 20, 20, 20]), slots) == [1, 4]
}

test "a penalty moves a break, if another is nearly as even" {
  var spans = strip([45, 5, 50])
  spans[2].penalty = 49
  expect column_ends(spans, equal_slots(2, 50)) == [2, 3]
  spans[2].penalty = 51
  expect column_ends(spans, equal_slots(2, 50)) == [1, 3]
}

test "no span is pushed off the page to find a roomier column for one that's too tall" {
  slots = [30, 30, 50, 50].map(room => Slot { room, target: 35 })
  expect column_ends(strip([10, 10, 50, 30, 25]), slots) == [2, 3, 4, 5]
}

test "columns with a limit share the spans before it, and are then left empty" {
  slots = [2, 2, 2].map(limit => Slot { room: 1000, target: 50, limit }) + equal_slots(2, 50)
  expect column_ends(strip([10, 10, 10, 10, 10, 10]), slots) == [1, 2, 2, 4, 6]
}
