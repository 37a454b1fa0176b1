// Hears the keys for Undo and Redo, and those commands in the browser's own menus.
//
// The browser is never left to carry one out on the menu. It would replay keys into the element
// that they were typed in, which may since have been given other text, or may now be another size's
// field.
import widgets/shortcuts { Command }

pub type Request = undo | redo

const commands = [
  Command { id: Request.undo, label: "Undo", keys: "mod+z" },
  Command { id: Request.redo, label: "Redo", keys: "mod+shift+z" },
  Command { id: Request.redo, label: "Redo", keys: "mod+y" },
]

var listener = shortcuts.Listener()

// The listener would leave a text field's keys to the browser.
pub fn by_key(event: KeyEvent) -> Request? {
  @listener.press(KeyEvent { ..event, in_text_field: false }, commands)
}

pub fn by_browser(event: TextEvent) -> Request? {
  request: Request = match event.input_type {
    "historyUndo" => :undo
    "historyRedo" => :redo
    else => return none
  }

  event.prevent_default()

  // From inside a dialog, the browser's Undo goes on to the fields that are behind it.
  if Window.find("dialog[open]", "open").is_empty() { request } else { none }
}

// Goes round a field whose text may not be in the menu. While it `has_draft`, that's the latest
// typing, so Undo is for the field and doesn't reach the menu.
pub view DraftField(has_draft: Bool, on.undo, children: view()) {
  <div
    style.display="contents"
    on.keydown={
      if has_draft and by_key(event) is some(request) {
        event.stop_propagation()
        if request == :undo { on.undo() }
      }
    }
    on.beforeinput={
      if has_draft and by_browser(event) is some(request) {
        event.stop_propagation()
        if request == :undo { on.undo() }
      }
    }
  >
    children()
  </div>
}
