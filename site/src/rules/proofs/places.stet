part of places

proof fn count_of_leaders(ids: [Int], leads: fn(Int) -> Bool) {
  require every later in 0..ids.size {
    every earlier in 0..later { leads(ids[earlier]) or not leads(ids[later]) }
  }

  claim every at, id in ids { leads(id) == (at < ids.count(leads)) }

  if ids.size > 0 { count_of_leaders(ids[..ids.size - 1], leads) }
}

proof fn filter_keeps_order(ids: [Int], stays: fn(Int) -> Bool) {
  claim every upper: Int {
    every lower: Int {
      if goes_before(ids, upper, lower) and stays(upper) {
        goes_before(ids.filter(stays), upper, lower)
      }
    }
  }
}

proof fn filter_keeps_pair(ids: [Int], stays: fn(Int) -> Bool, upper: Int, lower: Int) {
  require goes_before(ids, upper, lower) and stays(upper)
  claim goes_before(ids.filter(stays), upper, lower)

  at = ids.find(upper) else return
  filter_join(ids[..at + 1], ids[at + 1..], stays)
}

proof fn front_goes_first(front: [Int], back: [Int], upper: Int, lower: Int) {
  require goes_before(front, upper, lower) or (front.has(upper) and not front.has(lower))
  claim goes_before(front + back, upper, lower)
}

proof fn back_keeps_order(front: [Int], back: [Int], upper: Int, lower: Int) {
  require goes_before(back, upper, lower) and not front.has(lower)
  claim goes_before(front + back, upper, lower)
}

proof fn listing_records_order(courses: [Course], before: [Int], now: [Int]) {
  require now == before + all_ids(courses).filter(id => not before.has(id))
  claim every upper: Int {
    every lower: Int {
      if goes_before(before, upper, lower)
          or (is_in_place(courses, before) and is_above(courses, upper, lower)) {
        goes_before(now, upper, lower)
      }
    }
  } by {
    listing_records_pair(courses, before, upper, lower)
  }
}

proof fn listing_records_pair(courses: [Course], places: [Int], upper: Int, lower: Int) {
  require goes_before(places, upper, lower)
    or (is_in_place(courses, places) and is_above(courses, upper, lower))

  spec added = all_ids(courses).filter(id => not places.has(id))
  claim goes_before(places + added, upper, lower)

  // If their order wasn't recorded, neither was listed, and they're added in the menu's order.
  if not goes_before(places, upper, lower) {
    above_is_listed_first(courses, places, upper, lower)
    filter_keeps_pair(all_ids(courses), id => not places.has(id), upper, lower)
  }
}

proof fn above_is_listed_first(courses: [Course], places: [Int], upper: Int, lower: Int) {
  require is_in_place(courses, places) and is_above(courses, upper, lower)
  claim goes_before(all_ids(courses), upper, lower)
  claim not goes_before(places, lower, upper)

  course_ids = courses.map(it => it.id)
  if courses.find_where(
    course => goes_before(course.blocks.map(it => it.id), upper, lower)
      and course.blocks.any(it => it.id == lower)
  ) is some(at) {
    front = course_ids + in_order(courses[..at]).map(it => it.id)
    own = courses[at].blocks.map(it => it.id)
    back = in_order(courses[at + 1..]).map(it => it.id)
    split_around(courses, at)
    prove all_ids(courses) == front + (own + back)
    prove all_ids(courses).count_of(lower) <= 1 and own.count_of(lower) >= 1
    prove follows(places, own)
    front_goes_first(own, back, upper, lower)
    back_keeps_order(front, own + back, upper, lower)
  } else {
    front_goes_first(course_ids, in_order(courses).map(it => it.id), upper, lower)
  }
}

proof fn found_where_it_is(ids: [Int], at: Int) {
  require 0 <= at < ids.size and ids.count_of(ids[at]) <= 1
  claim ids.find(ids[at]) == at
}

// What `remembers_order` means for a course that's still on the menu.
pub proof fn course_keeps_order(menu: Menu, before: Menu, at: Size) {
  require is_in_place(before.courses, before.places) and remembers_order(menu, before.courses)
  require at < before.courses.size and at < menu.courses.size and not menu.shelf.is_empty()

  spec ids = before.courses[at].blocks.map(it => it.id)

  require every id in ids {
    menu.courses[at].blocks.any(it => it.id == id) or menu.shelf[0].block.id == id
  }

  claim every lower in 0..ids.size {
    every upper in 0..lower { goes_before(menu.places, ids[upper], ids[lower]) }
  }

  claim every earlier in 0..at { before.courses[earlier].id != before.courses[at].id }

  course_ids = before.courses.map(it => it.id)
  split_around(before.courses, at)

  prove every index in 0..ids.size { ids.find(ids[index]) == index }

  found_where_it_is(course_ids, at)
  split_around(menu.courses, at)
  prove every id in ids { is_kept(menu, id) }
}
