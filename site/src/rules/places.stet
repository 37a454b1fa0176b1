// Keeps a menu's `places`, by which what's on the shelf finds its way back.
import ./menu { Course, Menu, blocks_of, in_order, split_around }

part proofs/places

pub spec fn all_ids(courses: [Course]) -> [Int] {
  courses.map(course => course.id) + in_order(courses).map(block => block.id)
}

spec fn is_kept(menu: Menu, id: Int) -> Bool {
  all_ids(menu.courses).has(id) or menu.shelf.any(it => it.course.id == id or it.block.id == id)
}

// Each id names one thing, and the courses and their blocks are in the order of their places.
pub spec fn is_in_place(courses: [Course], places: [Int]) -> Bool {
  (every id: Int { all_ids(courses).count_of(id) <= 1 })
    and follows(places, courses.map(it => it.id))
    and every course in courses { follows(places, course.blocks.map(it => it.id)) }
}

// One is above the other, among these courses or among the blocks of one of them.
spec fn is_above(courses: [Course], upper: Int, lower: Int) -> Bool {
  goes_before(courses.map(it => it.id), upper, lower) and courses.any(it => it.id == lower)
    or courses.any(
      course => goes_before(course.blocks.map(it => it.id), upper, lower)
        and course.blocks.any(it => it.id == lower)
    )
}

// The menu's places have the order of all that's left of these courses, on the shelf or off it.
pub spec fn remembers_order(menu: Menu, courses: [Course]) -> Bool {
  menu.shelf.is_empty() or every upper: Int {
    every lower: Int {
      if is_above(courses, upper, lower) and is_kept(menu, upper) and is_kept(menu, lower) {
        goes_before(menu.places, upper, lower)
      }
    }
  }
}

// Nothing that's left has changed places with anything else.
pub spec fn keeps_places(menu: Menu, before: [Int]) -> Bool {
  menu.shelf.is_empty() or every upper: Int {
    every lower: Int {
      if goes_before(before, upper, lower) and is_kept(menu, upper) {
        goes_before(menu.places, upper, lower)
      }
    }
  }
}

// Everything but this id keeps its order.
pub spec fn moves_only(id: Int, now: [Int], before: [Int]) -> Bool {
  now.filter(it => it != id) == before.filter(it => it != id)
}

fn ids_in(courses: [Course]) -> List<Int> {
  claim result == all_ids(courses)

  courses.map(course => course.id) + blocks_of(courses).map(block => block.id)
}

fn shelved_ids(menu: Menu) -> List<Int> {
  menu.shelf.flat_map(shelved => [shelved.course.id, shelved.block.id])
}

fn rank(places: [Int], id: Int) -> Size { places.find(id) else places.size }

// An id that isn't listed goes after all those that are.
pub spec fn goes_before(places: [Int], earlier: Int, later: Int) -> Bool {
  at = places.find(earlier) else return false
  at < (places.find(later) else places.size)
}

// None of these ids is below one that it should be above.
pub spec fn follows(places: [Int], ids: [Int]) -> Bool {
  every later in 0..ids.size {
    every earlier in 0..later { not goes_before(places, ids[later], ids[earlier]) }
  }
}

// If `id` is put in at `at`, the neighbors above it are just those that go before it.
pub spec fn is_place_of(id: Int, at: Int, neighbors: [Int], places: [Int]) -> Bool {
  if follows(places, neighbors) {
    every index, neighbor in neighbors { goes_before(places, neighbor, id) == (index < at) }
  }
}

// Where `id` goes among these blocks of its course, or among these courses.
pub fn position_among(neighbors: [Int], id: Int, places: [Int]) -> Size {
  claim result <= neighbors.size and is_place_of(id, result, neighbors, places)

  own = rank(places, id)
  proof if follows(places, neighbors) {
    count_of_leaders(neighbors, neighbor => rank(places, neighbor) < own)
  }

  neighbors.count(neighbor => rank(places, neighbor) < own)
}

// Lists all that's on the menu, as it has to be before anything leaves.
pub fn record_places(edit menu: Menu) {
  claim identical(menu, Menu { ..old menu, places: menu.places })
  claim every upper: Int {
    every lower: Int {
      if goes_before(old menu.places, upper, lower)
          or (is_in_place(menu.courses, old menu.places) and is_above(menu.courses, upper, lower)) {
        goes_before(menu.places, upper, lower)
      }
    }
  }

  listed = Set.of(menu.places)
  menu.places += ids_in(menu.courses).filter(id => not listed.has(id))
  proof listing_records_order(menu.courses, old menu.places, menu.places)
}

pub fn drop_unneeded_places(edit menu: Menu) {
  claim identical(menu, Menu { ..old menu, places: menu.places })
  claim keeps_places(menu, old menu.places)

  if menu.shelf.is_empty() { return menu.places.clear() }
  remaining = Set.of(ids_in(menu.courses) + shelved_ids(menu))
  prove every id: Int {
    if is_kept(menu, id) { remaining.has(id) }
  }

  proof filter_keeps_order(menu.places, id => remaining.has(id))
  menu.places.retain(id => remaining.has(id))
}

// What's moved or copied goes right above `next`, or last if there's none, and so below whatever
// was shelved from that spot.
pub fn place_above(edit places: List<Int>, id: Int, next: Int?) {
  claim moves_only(id, places, old places)
  claim if next is some(below) and below != id and (old places).has(below) {
    places.find(id) is some(at) and places.find(below) == at + 1
  } else {
    not places.has(id)
  }

  places.retain(it => it != id)
  if places.find_where(it => it == next) is some(at) { places.insert(at, id) }
}

// A menu that an older version saved has no places, and one that was edited by hand may have wrong
// ones. They're then worked out by undoing the removals, newest first.
pub fn settle_places(edit menu: Menu) {
  if not has_sound_places(menu) { menu.places = ids_in(with_removals_undone(menu)) }
  drop_unneeded_places(edit menu)
}

fn has_sound_places(menu: Menu) -> Bool {
  placed = Set.of(menu.places + ids_in(menu.courses))
  shelved_ids(menu).all(id => placed.has(id))
    and are_in_place(menu.courses.map(it => it.id), menu.places)
    and menu.courses.all(course => are_in_place(course.blocks.map(it => it.id), menu.places))
}

fn are_in_place(ids: [Int], places: [Int]) -> Bool {
  ranks = ids.map(id => rank(places, id))
  ranks == ranks.sorted()
}

fn with_removals_undone(menu: Menu) -> List<Course> {
  var courses = menu.courses
  for shelved in menu.shelf {
    if not courses.any(course => course.id == shelved.course.id) { courses.push(shelved.course) }
    if edit courses.first_where(it => it.id == shelved.course.id) is some(course) {
      course.blocks.insert(min(shelved.position, course.blocks.size), shelved.block)
    }
  }

  courses
}
