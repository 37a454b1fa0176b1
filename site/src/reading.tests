// Reads the page back, for the page tests.
import test_tabs { BrowserTab, css }
import ./rules/menu { Menu }
import ./rules/saving { read_menu }
import ./sample { sample_menu }
import ./steps { show }

// The previewed page's text of one kind, such as "name" or "price".
pub fn printed(tab: BrowserTab, kind: Str) -> List<Text> {
  tab.texts(css(".preview [data-role={kind}]"))
}

// All that the previewed page prints for one block.
pub fn entry(tab: BrowserTab, id: Int) -> List<Text> {
  tab.texts(css(".preview [data-block='{id}'] text"))
}

// A set meal's parts as the previewed page has them, one after another.
pub fn parts(tab: BrowserTab, id: Int) -> Text {
  roles = ":is([data-role=included], [data-role=joiner], [data-role=mark])"
  tab.texts(css(".preview [data-block='{id}'] {roles}")).join(" ")
}

// The flags under a block's row in the editor.
pub fn flags(tab: BrowserTab, block: Int) -> List<Text> {
  tab.texts(css("#block-{block} .flag span"))
}

pub fn all_flags(tab: BrowserTab) -> List<Text> { tab.texts(css(".flag span")) }

// Each flag in the preview's list, after what it's on.
pub fn listed_flags(tab: BrowserTab) -> List<Text> {
  if tab.count(css(".preview .count")) == 0 { return [] }
  tab.click(css(".preview .count"))
  (places, problems) = (tab.texts(css(".finding strong")), tab.texts(css(".finding span")))
  tab.press("escape")
  List.filled_by(places.size, at => "{places[at]}: {problems[at]}")
}

// There's none in the editor, on the page, in the preview's list or on an edition's tab.
pub fn has_no_flags(tab: BrowserTab) -> Bool {
  tab.count(css(".flag, .flagged, .count, .dot")) == 0
}

// The editions whose tabs have a flag's dot.
pub fn dotted(tab: BrowserTab) -> List<Text> { tab.texts(css("[role=tab]:has(.dot)")) }

// All the text on the previewed page.
pub fn page(tab: BrowserTab) -> List<Text> { tab.texts(css(".preview text")) }

pub fn page_of(tab: BrowserTab, edition: Str) -> List<Text> {
  show(tab, edition)
  page(tab)
}

// The pages for lunch, dinner and takeout, which is left on show.
pub fn every_page(tab: BrowserTab) -> List<List<Text>> {
  ["Lunch", "Dinner", "Takeout"].map(edition => page_of(tab, edition))
}

pub fn legend_codes(tab: BrowserTab) -> List<Text> {
  tab.texts(css(".preview .foot [data-role=mark]"))
}

// A block's prices on the previewed page, such as "5.00, 8.00".
pub fn prices(tab: BrowserTab, id: Int) -> Text {
  tab.texts(css(".preview [data-block='{id}'] [data-role=price]")).join(", ")
}

// Its prices at lunch, at dinner and for takeout, which is left on show.
pub fn prices_by_edition(tab: BrowserTab, id: Int) -> List<Text> {
  ["Lunch", "Dinner", "Takeout"].map(edition => {
    show(tab, edition)
    prices(tab, id)
  })
}

// What the open form says that lunch, dinner and takeout print, size by size.
pub fn outcomes(tab: BrowserTab) -> List<Text> { tab.texts(css("form .outcome")) }

// What the browser has saved, which is nothing until the first change.
pub fn saved_text(tab: BrowserTab) -> Text? { tab.stored(:unsent, "menu") }

pub fn saved_menu(tab: BrowserTab) -> Menu {
  read_menu(saved_text(tab) else return sample_menu()) else panic("it can't be read")
}
