// Reads the page back, and has the steps that several page tests take.
import test_tabs { BrowserTab, css, role }

// The previewed page's text of one kind, such as "name" or "price".
pub fn printed(tab: BrowserTab, kind: Str) -> List<Text> {
  tab.texts(css(".preview [data-role={kind}]"))
}

pub fn show(tab: BrowserTab, name: Str) { tab.click(role(:tab, name)) }

// All that the previewed page prints for one block.
pub fn entry(tab: BrowserTab, id: Int) -> List<Text> {
  tab.texts(css(".preview [data-block='{id}'] text"))
}

pub fn choose_file(tab: BrowserTab, contents: [u8]) {
  tab.add_file("menu.json", "application/json", contents)
  tab.type(css("input[type=file]"), "menu.json")
}

pub fn flags(tab: BrowserTab, block: Int) -> List<Text> {
  tab.texts(css("#block-{block} .flag span"))
}

pub fn dotted(tab: BrowserTab) -> List<Text> { tab.texts(css("[role=tab]:has(.dot)")) }

pub fn page_of(tab: BrowserTab, edition: Str) -> List<Text> {
  show(tab, edition)
  tab.texts(css(".preview text"))
}

pub fn legend_codes(tab: BrowserTab) -> List<Text> {
  tab.texts(css(".preview .foot [data-role=mark]"))
}

// A block's prices on the previewed page, such as "5.00, 8.00".
pub fn prices(tab: BrowserTab, id: Int) -> Text {
  tab.texts(css(".preview [data-block='{id}'] [data-role=price]")).join(", ")
}

// Its prices at lunch, at dinner and for takeout, which is left on show.
pub fn prices_by_edition(tab: BrowserTab, id: Int) -> List<Text> {
  ["Lunch", "Dinner", "Takeout"].map(edition => {
    show(tab, edition)
    prices(tab, id)
  })
}

// Opens the form of a dish that's the same in every edition, and then its fields for each.
pub fn edit_by_edition(tab: BrowserTab, name: Str) {
  tab.click("Edit {name}")
  tab.click("By edition")
}

// Adds a dish to a part of the set meal whose form is open.
pub fn pick(tab: BrowserTab, part: Str, dish: Str) {
  tab.type(part, dish.first_bytes(6))
  tab.click(role(:option, dish))
}
