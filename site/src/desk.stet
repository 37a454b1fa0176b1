// What the person is looking at. None of this is saved.
import ./layout/compose { Layout, compose }
import ./layout/page_flags { PageFlag, Place, page_flags }
import ./rules/editing { change_block }
import ./rules/meal_editing { drop_empty_parts }
import ./rules/menu { Edition }
import ./rules/proofreading { findings_in }
import ./rules/shelf { remove_block }
import ./store

pub table Section | label: Str {
  dishes          | "Dishes"
  marks           | "Marks"
  design          | "Design"
  shelf           | "Shelf"
}

pub var section = Section.dishes
pub var edition = Edition.lunch
pub var shows_all_editions = false

// A narrow screen has room for the editor or the preview, but not both.
pub var is_previewing = false

// The id of the block whose form is open.
pub var open_block: Int? = none

var wanted_page = 0

pub live layout = compose(store.menu, @edition)
pub live page_index: Size = @wanted_page.clamp(0, @layout.page_count() - 1)

// Each edition that's on show, which is also what would be printed, and the flags in them.
pub live layouts: List<Layout> = if @shows_all_editions {
  Edition.all.map(it => compose(store.menu, it))
} else {
  [@layout]
}

pub live flags = Set.of(@layouts.flat_map(it => flags_on(it))).keys()

live open_page = if @open_block is some(id) { @layout.page_of(id) } else { none }

task follow_open_block {
  restart on @open_block, @open_page, @edition

  if @open_page is some(index) { @wanted_page = index }
}

pub fn show_section(chosen: Section) {
  close()
  @section = chosen
}

// None shows all three.
pub fn show_edition(chosen: Edition?) {
  @shows_all_editions = chosen is none
  @edition = chosen else @edition
  @wanted_page = 0
}

pub fn flags_on(shown: Layout) -> List<PageFlag> {
  page_flags(shown, store.menu, findings_in(store.findings, store.menu, shown.edition))
}

pub fn set_previewing(is_on: Bool) { @is_previewing = is_on }

pub fn turn_to(index: Int) { @wanted_page = index }

pub fn open(id: Int) {
  if @open_block != id {
    close()

    // A reload, Undo or Duplicate can leave an empty part in a set meal whose form is closed.
    store.change_without_step(
      it => change_block(edit it, id, block => drop_empty_parts(edit block))
    )
  }

  (@section, @open_block, @is_previewing) = (:dishes, id, false)
  Window.focus("block-name")
  Window.scroll_into_view("block-{id}")
}

// Shows where that part of the page can be changed.
pub fn go_to(place: Place) {
  match place {
    :block(id) => open(id)
    :heading(id) => show_editor(:dishes, "course-{id}")
    :masthead => show_editor(:design, "title")
    :legend => show_editor(:marks, "marks")
    :footer => show_editor(:design, "footer")
  }
}

fn show_editor(chosen: Section, focus: Str) {
  show_section(chosen)
  @is_previewing = false
  Window.focus(focus)
}

// A block that's left with nothing in it is dropped, and so is such a part of a set meal.
pub fn close() {
  id = @open_block.take() else return
  store.change_without_step(it => {
    change_block(edit it, id, block => drop_empty_parts(edit block))
    if it.block(id)?.is_blank() == true { remove_block(edit it, id) }
  })
}
