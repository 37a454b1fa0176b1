// Changes to the menu that also move the focus, or have something to tell the person.
import ./desk
import ./rules/editing
import ./rules/menu { Kind }
import ./store

pub fn add_block(course: Int, kind: Kind) {
  desk.close()
  desk.open(store.change(it => editing.add_block(edit it, course, kind)))
}

pub fn duplicate_block(id: Int) {
  desk.open(store.change(it => editing.duplicate_block(edit it, id)))
}
