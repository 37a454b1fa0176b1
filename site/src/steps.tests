// The steps that several page tests take.
import test_tabs { BrowserTab, css, role }

pub fn show(tab: BrowserTab, name: Str) { tab.click(role(:tab, name)) }

pub fn choose_file(tab: BrowserTab, contents: [u8]) {
  tab.add_file("menu.json", "application/json", contents)
  tab.type(css("input[type=file]"), "menu.json")
}

// Opens the page on what an earlier visit saved.
pub fn reload_with(tab: BrowserTab, saved: [u8]) {
  tab.store(:unsent, "menu", saved.utf8_lossy())
  tab.reload()
}

// Sets the edition on show in Large print, and leaves Design open.
pub fn use_large_print(tab: BrowserTab, paper: Str) {
  show(tab, "Design")
  tab.type("Paper", paper)
  tab.type("Type size", "Large print")
}

// Opens the form of a dish that's the same in every edition, and then its fields for each.
pub fn edit_by_edition(tab: BrowserTab, name: Str) {
  tab.click("Edit {name}")
  tab.click("By edition")
}

// Adds a dish to a part of the set meal whose form is open.
pub fn pick(tab: BrowserTab, part: Str, dish: Str) {
  tab.type(part, dish.first_bytes(6))
  tab.click(role(:option, dish))
}
