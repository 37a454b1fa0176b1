// Reads a menu that was saved, in the browser or in a file, and mends what it can.
import json
import ./editing { change_every_block }
import ./marks { are_unambiguous }
import ./meal_editing { change_sizes }
import ./menu { Menu }
import ./places { settle_places }
import ./shelf { settle_removed_courses }

// A file may have been edited by hand, and everything else takes it that an id names one thing.
pub fn read_menu(text: Str) -> Menu? {
  var menu = try json.try_decode<Menu>(text)
  if not has_sound_ids(menu) or not are_unambiguous(menu.marks) { return none }
  skip_mentioned_ids(edit menu)
  settle_places(edit menu)
  settle_removed_courses(edit menu)
  settle_sizes(edit menu)
  menu
}

// A block that was pasted from another file may name marks and dishes that this one never had. If a
// new mark took such an id, it would be printed on that block unasked.
fn skip_mentioned_ids(edit menu: Menu) {
  for block in menu.blocks_and_shelf() {
    for id in block.marks + block.picks().map(pick => pick.dish) {
      if id < Int.max_value() { menu.next_id = max(menu.next_id, id + 1) }
    }
  }
}

// A file that was edited by hand may name a row that its dish lacks. The next size to be added
// would take that row, and be printed unasked.
fn settle_sizes(edit menu: Menu) {
  rows = Map.of(menu.blocks_and_shelf(), block => (block.id, block.prices.size))
  change_every_block(edit menu, block => {
    change_sizes(edit block, pick => {
      if pick.size is :row(at) and rows.get(pick.dish) is some(count) and at >= count {
        :removed
      } else {
        pick.size
      }
    })
  })
}

fn has_sound_ids(menu: Menu) -> Bool {
  var ids = menu.courses.map(course => course.id)
  for shelved in menu.shelf {
    if not ids.has(shelved.course.id) { ids.push(shelved.course.id) }
  }

  ids += menu.blocks().map(block => block.id)
  ids += menu.shelf.map(shelved => shelved.block.id)
  ids += menu.marks.map(mark => mark.id)
  Set.of(ids).size == ids.size
    and menu.next_id >= 0
    and ids.all(id => 0 <= id < menu.next_id)
    and menu.shelf.all(shelved => shelved.course.blocks.is_empty())
}
