import icons { Icon }
import ../store
import ./printout

pub view TopBar() {
  <header>
    <h1><Icon name={icons.utensils_crossed}/>"Menu Composer"</h1>
    <button
      class="ghost icon"
      aria-label="Undo"
      data-tip="Undo"
      disabled={not store.can_undo}
      on.click={store.go_back()}
    >
      <Icon name={icons.undo_2}/>
    </button>
    <button
      class="ghost icon"
      aria-label="Redo"
      data-tip="Redo"
      disabled={not store.can_redo}
      on.click={store.go_forward()}
    >
      <Icon name={icons.redo_2}/>
    </button>
    <button class="primary" data-tip="Print, or save as a PDF" on.click={printout.print()}>
      <Icon name={icons.printer}/>"Print"
    </button>
  </header>
}
