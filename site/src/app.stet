// A menu builder: the editor on one side, and the composed edition on the other.
import extra/panes { Pane, Panes }
import widgets/dialog { ConfirmDialog }
import widgets/toasts { ToastList }
import widgets/tooltips { Tooltips }
import ./desk
import ./store
import ./views/editor { Editor }
import ./views/mark_dialog { MarkDialog }
import ./views/preview { Preview }
import ./views/printout { Printout }
import ./views/top_bar { TopBar }
import ./views/undo_requests { Request, by_browser, by_key }

const sides = [
  Pane { label: "Editor", size: 480, least: 360 },
  Pane { label: "Preview", least: 360 },
]

const narrow_screen = "screen and (max-width: 820px)"

var is_narrow = Window.matches_media(narrow_screen)

task follow_width {
  loop {
    await Window.wait_for(["resize"])
    @is_narrow = Window.matches_media(narrow_screen)
  }
}

view Page() {
  fn carry_out(request: Request?) {
    match (request else return) {
      :undo => store.go_back()
      :redo => store.go_forward()
    }
  }

  // A field that's removed isn't told that it has lost the focus, so typing ends as the next gets
  // it.
  <div
    on.keydown={carry_out(by_key(event))}
    on.beforeinput={carry_out(by_browser(event))}
    on.focusin={store.end_typing()}
  >
    <div class="workspace">
      <TopBar/>
      if @is_narrow { <OneSide/> } else { <BothSides/> }
      <MarkDialog/>
      <ConfirmDialog/>
      <ToastList/>
      <Tooltips/>
    </div>
    <Printout/>
  </div>
}

view BothSides() {
  <main>
    <Panes panes={sides}>
      view pane(index) {
        if index == 0 { <Editor/> } else { <Preview/> }
      }
    </Panes>
  </main>
}

// The editor stays under the preview, so that it keeps its place in the list.
view OneSide() {
  <main class="layers">
    <div class.covered={desk.is_previewing}><Editor/></div>
    if desk.is_previewing { <div><Preview/></div> }
  </main>
  <div class="segmented switch">
    <button aria-pressed={not desk.is_previewing} on.click={desk.set_previewing(false)}>
      "Edit"
    </button>
    <button aria-pressed={desk.is_previewing} on.click={desk.set_previewing(true)}>
      "See the menu"
    </button>
  </div>
}
