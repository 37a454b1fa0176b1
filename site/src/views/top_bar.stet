import icons { Icon }
import ../store
import ./file_buttons { FileButtons }
import ./printout

pub view TopBar() {
  <header>
    <h1><Icon name={icons.utensils_crossed}/><span>"Menu Composer"</span></h1>
    <button
      class="ghost icon"
      aria-label="Undo"
      data-tip="Undo"
      disabled={not store.can_undo}
      on.click={store.go_back()}
    >
      <Icon name={icons.undo_2}/>
    </button>
    <button
      class="ghost icon"
      aria-label="Redo"
      data-tip="Redo"
      disabled={not store.can_redo}
      on.click={store.go_forward()}
    >
      <Icon name={icons.redo_2}/>
    </button>
    <FileButtons/>
    <button class="primary" data-tip="Print, or save as a PDF" on.click={printout.print()}>
      <Icon name={icons.printer}/>"Print"
    </button>
  </header>
  if store.is_unreadable {
    <p class="alert warning" role="alert">
      "The menu that this browser had saved couldn’t be read, so this is the sample."
    </p>
  }
}
