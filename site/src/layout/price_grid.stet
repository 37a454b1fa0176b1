// Gives a price table's columns their places. Headings and prices are both set by `row`, so a price
// ends exactly where its heading does.
import ../rules/menu { Block, Edition, Menu }
import ../rules/price_tables { PriceTable, heading_of }
import ../rules/pricing { printed_amount }
import ./drawing { Drawing, Letter, Role, Run, drawn, letters }
import ./fonts { Font }
import ./style { font }

const gutter = 9.0

pub type PriceGrid {
  // The room that's left for names, before the first column.
  pub readonly room: F64,
  pub readonly headings: Drawing,
  // The prices of each of the table's blocks.
  pub readonly rows: List<Drawing>,
}

// A block's prices, in the order of their headings.
pub spec fn price_letters(
  block: Block,
  headings: [Text],
  menu: Menu,
  edition: Edition,
) -> [Letter] {
  headings.flat_map(heading => letters(amounts_under(heading, block, menu, edition), :price))
}

spec fn amounts_under(heading: Text, block: Block, menu: Menu, edition: Edition) -> [u8] {
  block.prices_in(edition)
    .filter(price => heading_of(price) == heading)
    .map(price => printed_amount(price, edition, menu))
    .join(" / ")
}

pub fn PriceGrid.new(table: PriceTable, menu: Menu, width: F64) -> PriceGrid {
  claim result.rows.size == table.blocks.size
  claim every at, block in table.blocks {
    drawn(result.rows[at].runs) == price_letters(block, table.headings, menu, table.edition)
  }

  (heading_font, price_font) = (font(menu.typeface, :size), font(menu.typeface, :price))
  amounts = table.blocks.map(block => amounts_of(block, table, menu))
  widths = List.filled_by(table.headings.size, column => {
    widest_price = amounts.map(cells => price_font.width(cells[column])).max() else 0.0
    gutter + max(widest_price, heading_font.width(table.headings[column]))
  })

  columns = Columns.new(widths, width)
  PriceGrid {
    room: columns.left,
    headings: columns.row(table.headings, :size, heading_font),
    rows: amounts.map(cells => columns.row(cells, :price, price_font)),
  }
}

fn amounts_of(block: Block, table: PriceTable, menu: Menu) -> List<Text> {
  proved require table.blocks.any(it => identical(it, block))
  claim result.size == table.headings.size
  claim every column, heading in table.headings {
    result[column] == amounts_under(heading, block, menu, table.edition)
  }

  claim result.flat_map(text => letters(text, :price))
      == price_letters(block, table.headings, menu, table.edition) by {
    flat_map_same(
      result,
      text => letters(text, :price),
      table.headings,
      heading => letters(amounts_under(heading, block, menu, table.edition), :price),
    )
  }

  table.cells(block)
    .map(cell => cell.map(price => printed_amount(price, table.edition, menu)).join(" / "))
}

// `shrink` is under 1 if the prices have to be set smaller to fit at all.
data Columns { left: F64, rights: List<F64>, shrink: F64 }

fn Columns.new(widths: [F64], width: F64) -> Columns {
  total = widths.sum()
  shrink = if total > width { width / total } else { 1.0 }
  rights = List.filled_by(widths.size, column => width - widths[column + 1..].sum() * shrink)
  Columns { left: width - total * shrink, rights, shrink }
}

fn Columns.row(self, cells: [Text], role: Role, full_size: Font) -> Drawing {
  claim drawn(result.runs) == cells.flat_map(text => letters(text, role))

  shrunk = Font {
    ..full_size,
    size: full_size.size * @shrink,
    tracking: full_size.tracking * @shrink,
  }

  var runs = List<Run>()
  for column, text in cells {
    if text.is_empty() { continue }
    width = shrunk.width(text)
    runs.push(Run {
      role,
      text,
      font: shrunk,
      x: @rights[column] - width,
      y: full_size.baseline(),
      width,
    })
  }

  Drawing { height: if runs.is_empty() { 0 } else { full_size.line_height() }, runs }
}
