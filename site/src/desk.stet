// What the person is looking at. None of this is saved.
import ./layout/compose { compose }
import ./rules/menu { Edition }
import ./rules/proofreading { findings_in }
import ./rules/shelf { remove_block }
import ./store

pub table Section | label: Str {
  dishes          | "Dishes"
  marks           | "Marks"
  design          | "Design"
  shelf           | "Shelf"
}

pub var section = Section.dishes
pub var edition = Edition.lunch

// The id of the block whose form is open.
pub var open_block: Int? = none

var wanted_page = 0

pub live layout = compose(store.menu, @edition)
pub live findings = findings_in(store.findings, store.menu, @edition) + @layout.findings()
pub live page_index: Size = @wanted_page.clamp(0, @layout.page_count() - 1)

live open_page = if @open_block is some(id) { @layout.page_of(id) } else { none }

task follow_open_block {
  restart on @open_block, @open_page, @edition

  if @open_page is some(index) { @wanted_page = index }
}

pub fn show_section(chosen: Section) {
  close()
  @section = chosen
}

pub fn show_edition(chosen: Edition) { (@edition, @wanted_page) = (chosen, 0) }

pub fn turn_to(index: Int) { @wanted_page = index }

pub fn open(id: Int) {
  if @open_block != id { close() }
  (@section, @open_block) = (:dishes, id)
  Window.focus("block-name")
  Window.scroll_into_view("block-{id}")
}

// A block that's left with nothing in it is dropped.
pub fn close() {
  id = @open_block.take() else return
  if store.menu.block(id)?.is_blank() == true { store.change(it => remove_block(edit it, id)) }
}
