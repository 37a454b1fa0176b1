// What the person is looking at. None of this is saved.
import ./layout/compose { compose }
import ./rules/menu { Edition }
import ./store

pub var edition = Edition.lunch
var wanted_page = 0

pub live layout = compose(store.menu, @edition)
pub live page_index: Size = @wanted_page.clamp(0, @layout.page_count() - 1)

pub fn show_edition(chosen: Edition) { (@edition, @wanted_page) = (chosen, 0) }

pub fn turn_to(index: Int) { @wanted_page = index }
