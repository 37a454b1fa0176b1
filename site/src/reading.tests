// Reads the page back, and has the steps that several page tests take.
import test_tabs { BrowserTab, css, role }

// The previewed page's text of one kind, such as "name" or "price".
pub fn printed(tab: BrowserTab, kind: Str) -> List<Text> {
  tab.texts(css(".preview [data-role={kind}]"))
}

pub fn show(tab: BrowserTab, name: Str) { tab.click(role(:tab, name)) }

// All that the previewed page prints for one block.
pub fn entry(tab: BrowserTab, id: Int) -> List<Text> {
  tab.texts(css(".preview [data-block='{id}'] text"))
}

pub fn choose_file(tab: BrowserTab, contents: [u8]) {
  tab.add_file("menu.json", "application/json", contents)
  tab.type(css("input[type=file]"), "menu.json")
}
