// Builds the price columns that a course's dishes share.
import unicode
import ./menu { Block, Edition, Price, as_seen, is_blank }
import ./size_order { SizeOrder }

// More columns than this would squeeze the names, so a dish that would add one starts a new table.
const most_shared_columns = 3

// The heading of a price that has no size.
pub const each = "EACH"

// Headings are printed in capitals, so "cup" and " Cup" are the same size.
pub fn heading_of(price: Price) -> Text {
  if is_blank(price.size) { each } else { unicode.upper(as_seen(price.size)) }
}

// Neighbors in a course, and the headings of the columns that they share in one edition.
pub type PriceTable {
  pub readonly edition: Edition,
  pub readonly headings: List<Text> = [],
  pub readonly blocks: List<Block> = [],
}
  // Every price has a column, no size has two, and no column is empty.
  claim every block in @blocks {
    every price in block.prices_in(@edition) { @headings.has(heading_of(price)) }
  }
  claim are_distinct(@headings)
  claim every heading in @headings { @blocks.any(block => is_sold_as(block, heading, @edition)) }

spec fn are_distinct(headings: [Text]) -> Bool {
  every later in 0..headings.size {
    every earlier in 0..later { headings[earlier] != headings[later] }
  }
}

pub spec fn has_each_size_once(headings: [Text], block: Block, edition: Edition) -> Bool {
  are_distinct(headings)
    and every price in block.prices_in(edition) { headings.has(heading_of(price)) }
}

spec fn is_sold_as(block: Block, heading: Text, edition: Edition) -> Bool {
  block.prices_in(edition).any(price => heading_of(price) == heading)
}

// `whole_course` has the course's blocks in every edition, which settle the order of the headings.
pub fn price_tables(blocks: [Block], whole_course: [Block], edition: Edition) -> List<PriceTable> {
  claim identical(result.flat_map(table => table.blocks), blocks)
  claim every table in result { table.edition == edition }

  order = SizeOrder(whole_course.map(sizes_listed_by))
  var tables = List<PriceTable>(), current = PriceTable { edition }
  for at, block in blocks {
    invariant identical(tables.flat_map(table => table.blocks) + current.blocks, blocks[..at])

    if not current.has_room_for(block) {
      tables.push(current.arranged_by(order))
      current = PriceTable { edition }
    }

    current.add(block)
  }

  tables.push(current.arranged_by(order))
  tables
}

// Each is left out, since it stays last wherever it's listed.
fn sizes_listed_by(block: Block) -> List<Text> {
  block.filled_prices().map(heading_of).filter(heading => heading != each)
}

fn PriceTable.arranged_by(take self, order: SizeOrder) -> PriceTable {
  claim identical(result.blocks, old @blocks) and result.edition == old @edition

  // Sizes that this edition doesn't print keep their say, so that unticking one moves no other.
  if @blocks.any(
    block => block.prices.any(it => not it.is_printed_in(@edition) and it.is_filled())
  ) {
    usual = order.arrange(every_heading_of(@blocks))
    @headings = @headings.sorted_by(heading => usual.find(heading) else panic("it has no price"))
  }

  @headings = order.arrange(@headings)
  self
}

fn every_heading_of(blocks: [Block]) -> List<Text> {
  var headings = List<Text>()
  for block in blocks { headings = merged(headings, block.filled_prices()) }
  headings
}

// What a block prints under each of the table's headings. If it has two prices for one size, both
// go in that size's cell.
pub fn PriceTable.cells(self, block: Block) -> List<List<Price>> {
  proved require @blocks.any(it => identical(it, block))
  claim result.size == @headings.size
  claim every column, cell in result {
    every price in cell { heading_of(price) == @headings[column] }
  }

  claim every price: Price {
    block.prices_in(@edition).has(price) == result.any(cell => cell.has(price))
  }

  sorted_under(@headings, block.prices_in(@edition))
}

fn sorted_under(headings: [Text], prices: [Price]) -> List<List<Price>> {
  proved require every price in prices { headings.has(heading_of(price)) }
  claim identical(
    result,
    headings.map(heading => prices.filter(price => heading_of(price) == heading)),
  )
  claim every price: Price { prices.has(price) == result.any(cell => cell.has(price)) }

  headings.map(heading => prices.filter(price => heading_of(price) == heading))
}

// Whether any price has a size. If none has, the table can do without its heading.
pub fn PriceTable.has_sizes(self) -> Bool {
  @blocks.any(block => block.prices_in(@edition).any(price => not is_blank(price.size)))
}

fn PriceTable.has_room_for(self, block: Block) -> Bool {
  prices = block.prices_in(@edition)
  widest_alone = max(@headings.size, merged([], prices).size)
  merged(@headings, prices).size <= max(widest_alone, most_shared_columns)
}

fn PriceTable.add(edit self, block: Block) {
  @headings = merged(@headings, block.prices_in(@edition))
  @blocks.push(block)
}

fn merged(headings: [Text], prices: [Price]) -> List<Text> {
  claim if are_distinct(headings) { are_distinct(result) }
  claim every heading: Text {
    result.has(heading)
      == (headings.has(heading) or prices.any(price => heading_of(price) == heading))
  }

  var all: List<Text> = headings
  for at, price in prices {
    heading = heading_of(price)
    if not all.has(heading) {
      all.insert(place_for(heading, all, prices[at + 1..]), heading)
    }
  }

  all
}

// A new size goes before those that its dish lists after it, so Cup comes before Bowl even if the
// first soup only comes in a bowl. Prices with no size go last.
fn place_for(heading: Str, headings: [Text], later: [Price]) -> Size {
  if heading == each { return headings.size }
  headings.find_where(other => other == each or later.any(price => heading_of(price) == other))
    else headings.size
}

// The sizes that these blocks come in, each spelled as it first was, other than those `taken`.
pub fn sizes_in(blocks: [Block], taken: [Price]) -> List<Text> {
  var seen = Set.of(taken.map(heading_of) + [each]), sizes = List<Text>()
  for price in blocks.flat_map(block => block.prices) {
    if seen.add(heading_of(price)) { sizes.push(unicode.trim(price.size)) }
  }

  sizes
}
