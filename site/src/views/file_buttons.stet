// Starts a new menu, opens one from a file, or saves one to a file.
import browser
import icons { Icon }
import json
import uploads { FileButton }
import widgets/dialog
import widgets/menus
import widgets/toasts
import ../desk
import ../rules/menu { Menu }
import ../rules/saving { read_menu }
import ../sample { blank_menu, sample_menu }
import ../store

// Undo brings the old menu back, but only until the page is closed, so this asks first.
action replace_menu(menu: Menu) {
  skip if running

  has_own_work = store.menu != sample_menu() and store.menu != blank_menu()
  detail = "If you’ll want it again, cancel and save it to a file first."
  if has_own_work
      and not await dialog.confirm(
        "Replace this menu?",
        detail: detail,
        accept: "Replace",
        is_destructive: true,
      ) {
    return
  }

  desk.show_section(:dishes)
  store.change(it => it = copy menu)
}

action open_file(file: File) {
  queue if running

  if await Files.read_text(file) is some(text) and read_menu(text) is some(menu) {
    replace_menu(menu)
  } else {
    toasts.show("That file isn’t a menu that was saved from here.", kind: :error)
  }
}

fn save_file() { Files.download(File([json.encode(store.menu)], "menu.json")) }

pub view FileButtons() {
  <menus.Menu class="ghost" aria-label="New">
    view label() {
      <Icon name={icons.file_plus}/><span class="wide-only">"New"</span>
    }
    <menus.MenuItem on.click={replace_menu(blank_menu())}>"Blank menu"</menus.MenuItem>
    <menus.MenuItem on.click={replace_menu(sample_menu())}>"Sample menu"</menus.MenuItem>
  </menus.Menu>
  <FileButton
    class="ghost"
    aria-label="Open a file"
    accept=".json"
    multiple={false}
    on.files={for file in value { open_file(file) }}
  >
    <Icon name={icons.folder_open}/><span class="wide-only">"Open a file"</span>
  </FileButton>
  <button
    class="ghost"
    aria-label="Save to a file"
    data-tip="Your menu is also kept in this browser as you work"
    on.click={save_file()}
  >
    <Icon name={icons.download}/><span class="wide-only">"Save to a file"</span>
  </button>
}
