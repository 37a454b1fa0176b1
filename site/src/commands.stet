// Changes to the menu that also move the focus, or have something to tell the person.
import widgets/toasts
import ./desk
import ./rules/editing
import ./rules/menu { Block, Course, Kind }
import ./rules/shelf
import ./store
import ./wording { course_title, removal_notice }

pub fn add_block(course: Int, kind: Kind) {
  desk.close()
  desk.open(store.change(it => editing.add_block(edit it, course, kind)))
}

pub fn duplicate_block(id: Int) {
  desk.open(store.change(it => editing.duplicate_block(edit it, id)))
}

// For a row that's about to go, so that Tab carries on from where it was.
pub fn focus_beside(id: Int) {
  for course in store.menu.courses {
    at = course.blocks.find_where(block => block.id == id) else continue
    neighbor = course.blocks.get(at + 1) else course.blocks.get(at - 1)
    Window.focus(if neighbor is some(row) { "edit-{row.id}" } else { "course-{course.id}" })
  }
}

pub action remove_block(block: Block) {
  restart if running

  if desk.open_block == block.id { desk.close() }
  store.change(it => shelf.remove_block(edit it, block.id))
  if block.is_blank() { return }
  if await toasts.show_with_button(removal_notice(block, store.menu), "Put back") {
    put_back(block.id)
  }
}

pub fn put_back(id: Int) { store.change(it => shelf.put_back(edit it, id)) }

pub fn delete_for_good(id: Int) { store.change(it => shelf.delete_for_good(edit it, id)) }

pub fn add_course() {
  id = store.change(it => editing.add_course(edit it))
  Window.focus("course-{id}")
}

pub fn remove_course(course: Course) {
  store.change(it => shelf.remove_course(edit it, course.id))
  if course.blocks.any(block => not block.is_blank()) {
    toasts.show("Removed {course_title(course)}. What it held is on the shelf.")
  }
}
