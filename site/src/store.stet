// The menu that's being worked on. Every change is saved at once, and can be undone.
import storage
import extra/undo
import ./rules/design { Setup }
import ./rules/editing
import ./rules/menu { Block, Course, Edition, Menu }
import ./rules/proofreading { proofread }
import ./rules/saving { read_menu }
import ./sample { sample_menu }

var history = undo.History<Menu>.new(max_steps: 200)

// The field that the last change was typed in. More typing there joins the same step of Undo.
var last_field: Text? = none

// Undo would erase what another tab has done, so a change from there clears it.
live saved = storage.slot(
  "menu",
  sample_menu(),
  from_text: read_menu,
  area: :unsent,
  on.outside_change: forget_history(),
)

pub live menu = @saved.value
pub live findings = proofread(@menu)
pub live is_unreadable = @saved.is_unreadable
pub live can_undo = @history.can_undo()
pub live can_redo = @history.can_redo()

pub fn change<R: Owned, E>(make_change: fn(edit Menu) -> R fails E, field: Text? = none) -> R
    fails E {
  @saved.read_again()
  var changed = copy @menu
  outcome = make_change(edit changed)
  if changed != @menu {
    if field is none or field != @last_field { @history.record(@menu) }
    @last_field = field
    @saved.set(changed)
  }

  outcome
}

// A change that the person didn't ask for is no step of Undo, since that would clear Redo.
pub fn tidy(make_change: fn(edit Menu)) {
  @saved.read_again()
  var tidied = copy @menu
  make_change(edit tidied)
  if tidied != @menu { save_unrecorded(tidied) }
}

pub fn change_block(id: Int, make_change: fn(edit Block), field: Text? = none) {
  change(
    it => editing.change_block(edit it, id, make_change),
    field: field.map(name => "{id} {name}"),
  )
}

pub fn change_course(id: Int, make_change: fn(edit Course), field: Text? = none) {
  change(
    it => editing.change_course(edit it, id, make_change),
    field: field.map(name => "{id} {name}"),
  )
}

pub fn change_setup(edition: Edition, make_change: fn(edit Setup), field: Text? = none) {
  change(
    it => {
      var setup = it.setup(edition)
      make_change(edit setup)
      if setup != it.setup(edition) { it.setups[edition] = setup }
    },
    field: field.map(name => "{edition.name} {name}"),
  )
}

pub fn go_back() {
  @saved.read_again()
  var earlier = copy @menu
  if @history.undo(edit earlier) { save_unrecorded(earlier) }
}

pub fn go_forward() {
  @saved.read_again()
  var later = copy @menu
  if @history.redo(edit later) { save_unrecorded(later) }
}

fn save_unrecorded(version: Menu) {
  @last_field = none
  @saved.set(version)
}

fn forget_history() {
  @history.clear()
  @last_field = none
}
