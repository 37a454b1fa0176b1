// What goes to the printer. It's always there, hidden, so the browser's own Print works too.
import widgets/dialog
import ../desk
import ../store
import ../wording { explain, place_title }
import ./paper { Paper }

pub action print() {
  skip if running

  if desk.flags.first() is some(first) {
    question = "Print with {desk.flags.size.with_noun("flag", "flags")}?"
    detail = "{place_title(first.place, store.menu)}: {explain(first.problem, store.menu)}"
    if not await dialog.confirm(question, detail: detail, accept: "Print anyway") { return }
  }

  // The question has to be off the screen, or it would be printed in place of the menu.
  await next_draw()
  Window.print()
}

pub view Printout() {
  <div class="printout">
    for layout in desk.layouts key layout.edition {
      for index in 0..layout.page_count() {
        <div class="leaf" data-paper={store.menu.setup(layout.edition).paper}>
          <Paper layout={layout} index={index} ink={store.menu.ink}/>
        </div>
      }
    }
  </div>
}
