// The menu that's being worked on. Every change is saved at once, and can be undone.
import storage
import extra/undo
import ./rules/design { Setup }
import ./rules/editing
import ./rules/menu { Block, Course, Edition, Menu }
import ./rules/proofreading { proofread }
import ./rules/saving { read_menu }
import ./sample { sample_menu }

var history = undo.History<Menu>.new(max_steps: 200)

// A run of typing in one field. It's one step of Undo, and joins the history when it ends, since it
// may yet come to nothing.
data Typing { field: Text, before: Menu }

var typing: Typing? = none

// Undo would erase what another tab has done, so a change from there clears it.
live saved = storage.slot(
  "menu",
  sample_menu(),
  from_text: read_menu,
  area: :unsent,
  on.outside_change: forget_history(),
)

pub live menu = @saved.value
pub live findings = proofread(@menu)
pub live is_unreadable = @saved.is_unreadable
live has_typed = @typing is some(run) and not are_same_menu(run.before, @menu)
pub live can_undo = @has_typed or @history.can_undo()
pub live can_redo = not @has_typed and @history.can_redo()

pub fn change<R: Owned, E>(make_change: fn(edit Menu) -> R fails E, field: Text? = none) -> R
    fails E {
  @saved.read_again()
  var changed = copy @menu
  outcome = make_change(edit changed)
  if changed != @menu {
    if field != @typing?.field { end_typing() }
    match field {
      some(name) => if @typing is none { @typing = Typing { field: name, before: @menu } }
      none => @history.record(@menu)
    }

    @saved.set(changed)
  }

  outcome
}

pub fn end_typing() {
  is_step = @has_typed
  if @typing.take() is some(run) and is_step { @history.record(run.before) }
}

// An edition that has no setup is the same as one whose setup has been put back to the defaults.
fn are_same_menu(one: Menu, other: Menu) -> Bool {
  with_every_setup(one) == with_every_setup(other)
}

fn with_every_setup(version: Menu) -> Menu {
  Menu { ..version, setups: Map.of(Edition.all, edition => (edition, version.setup(edition))) }
}

// A change that the person didn't ask for is no step of Undo, since that would clear Redo.
pub fn change_without_step(make_change: fn(edit Menu)) {
  @saved.read_again()
  end_typing()
  var changed = copy @menu
  make_change(edit changed)
  if changed != @menu { @saved.set(changed) }
}

pub fn change_block(id: Int, make_change: fn(edit Block), field: Text? = none) {
  change(
    it => editing.change_block(edit it, id, make_change),
    field: field.map(name => "{id} {name}"),
  )
}

pub fn change_course(id: Int, make_change: fn(edit Course), field: Text? = none) {
  change(
    it => editing.change_course(edit it, id, make_change),
    field: field.map(name => "{id} {name}"),
  )
}

pub fn change_setup(edition: Edition, make_change: fn(edit Setup), field: Text? = none) {
  change(
    it => {
      var setup = it.setup(edition)
      make_change(edit setup)
      if setup != it.setup(edition) { it.setups[edition] = setup }
    },
    field: field.map(name => "{edition.name} {name}"),
  )
}

pub fn go_back() { travel(it => @history.undo(edit it)) }

pub fn go_forward() { travel(it => @history.redo(edit it)) }

// `take_step` turns the menu into another of its versions, and returns false if there's none.
fn travel(take_step: fn(edit Menu) -> Bool) {
  @saved.read_again()
  end_typing()
  var version = copy @menu
  if take_step(edit version) { @saved.set(version) }
}

fn forget_history() {
  @history.clear()
  @typing = none
}
