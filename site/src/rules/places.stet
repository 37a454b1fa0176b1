// Keeps a menu's `places`, by which what's on the shelf finds its way back.
import ./menu { Course, Menu, blocks_of }

fn ids_in(courses: [Course]) -> List<Int> {
  courses.map(course => course.id) + blocks_of(courses).map(block => block.id)
}

fn shelved_ids(menu: Menu) -> List<Int> {
  menu.shelf.flat_map(shelved => [shelved.course.id, shelved.block.id])
}

fn rank(places: [Int], id: Int) -> Size { places.find(id) else places.size }

pub spec fn goes_before(places: [Int], earlier: Int, later: Int) -> Bool {
  at = places.find(earlier) else return false
  at < (places.find(later) else places.size)
}

// None of these ids is below one that it should be above.
pub spec fn follows(places: [Int], ids: [Int]) -> Bool {
  every later in 0..ids.size {
    every earlier in 0..later { not goes_before(places, ids[later], ids[earlier]) }
  }
}

// If `id` is put in at `at`, the neighbors above it are just those that go before it.
pub spec fn is_place_of(id: Int, at: Int, neighbors: [Int], places: [Int]) -> Bool {
  if follows(places, neighbors) {
    every index, neighbor in neighbors { goes_before(places, neighbor, id) == (index < at) }
  }
}

// Where `id` goes among these blocks of its course, or among these courses.
pub fn position_among(neighbors: [Int], id: Int, places: [Int]) -> Size {
  claim result <= neighbors.size and is_place_of(id, result, neighbors, places)

  own = rank(places, id)
  proof if follows(places, neighbors) {
    count_of_leaders(neighbors, neighbor => rank(places, neighbor) < own)
  }

  neighbors.count(neighbor => rank(places, neighbor) < own)
}

proof fn count_of_leaders(ids: [Int], leads: fn(Int) -> Bool) {
  require every later in 0..ids.size {
    every earlier in 0..later { leads(ids[earlier]) or not leads(ids[later]) }
  }

  claim every at, id in ids { leads(id) == (at < ids.count(leads)) }

  if ids.size > 0 { count_of_leaders(ids[..ids.size - 1], leads) }
}

// Lists all that's on the menu, as it has to be before anything leaves.
pub fn record_places(edit menu: Menu) {
  listed = Set.of(menu.places)
  menu.places += ids_in(menu.courses).filter(id => not listed.has(id))
}

pub fn drop_unneeded_places(edit menu: Menu) {
  if menu.shelf.is_empty() { return menu.places.clear() }
  remaining = Set.of(ids_in(menu.courses) + shelved_ids(menu))
  menu.places.retain(id => remaining.has(id))
}

// What's moved or copied goes right above `next`, or last if there's none, and so below whatever
// was shelved from that spot.
pub fn place_above(edit places: List<Int>, id: Int, next: Int?) {
  places.retain(it => it != id)
  if places.find_where(it => it == next) is some(at) { places.insert(at, id) }
}

// A menu that an older version saved has no places, and one that was edited by hand may have wrong
// ones. They're then worked out by undoing the removals, newest first.
pub fn settle_places(edit menu: Menu) {
  if not has_sound_places(menu) { menu.places = ids_in(with_removals_undone(menu)) }
  drop_unneeded_places(edit menu)
}

fn has_sound_places(menu: Menu) -> Bool {
  placed = Set.of(menu.places + ids_in(menu.courses))
  shelved_ids(menu).all(id => placed.has(id))
    and are_in_place(menu.courses.map(it => it.id), menu.places)
    and menu.courses.all(course => are_in_place(course.blocks.map(it => it.id), menu.places))
}

fn are_in_place(ids: [Int], places: [Int]) -> Bool {
  ranks = ids.map(id => rank(places, id))
  ranks == ranks.sorted()
}

fn with_removals_undone(menu: Menu) -> List<Course> {
  var courses = menu.courses
  for shelved in menu.shelf {
    if not courses.any(course => course.id == shelved.course.id) { courses.push(shelved.course) }
    if edit courses.first_where(it => it.id == shelved.course.id) is some(course) {
      course.blocks.insert(min(shelved.position, course.blocks.size), shelved.block)
    }
  }

  courses
}
