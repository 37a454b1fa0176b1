// Stacks pieces in their columns. The best breaks still leave columns a little uneven, so the gaps
// are then stretched to bring each page's columns to the same line.
import ./drawing { Drawing }
import ./sheet { Sheet }
import ./strip { Piece }

// How many points a gap may grow by, before the menu would look loose.
const give_between_blocks = 6
const give_between_courses = 18

// A block in its place. `lead` has the headings above it, and ends at `top`, where `body` begins.
pub data Entry { key block: Int, top: Int, lead: Drawing, body: Drawing }

pub data Column { left: F64, bottom: Int, entries: List<Entry> }

// `shares` has each column's pieces.
pub fn stack_columns(shares: [List<Piece>], sheet: Sheet) -> List<Column> {
  claim result.flat_map(column => column.entries.map(entry => entry.block))
    == shares.flat_map(column => column).map(piece => piece.block)

  var columns = List<Column>()
  for at, pieces in shares {
    invariant columns.flat_map(column => column.entries.map(entry => entry.block))
      == shares[..at].flat_map(column => column).map(piece => piece.block)

    first_on_page = at - at % sheet.column_count
    goal = shared_height(shares[first_on_page..first_on_page + sheet.column_count], sheet.room(at))
    columns.push(stack_column(pieces, sheet.column_left(at), sheet.column_top(at), goal))
  }

  columns
}

// The whole room if every column can be stretched that far, and otherwise the tallest one's height.
fn shared_height(shares: [List<Piece>], room: Int) -> Int {
  tallest = shares.map(pieces => natural_height(pieces)).max() else 0
  reachable = shares.map(pieces => natural_height(pieces) + total_give(pieces)).min() else 0
  if reachable >= room { room } else { min(room, tallest) }
}

fn stack_column(pieces: [Piece], left: F64, top: Int, goal: Int) -> Column {
  claim result.entries.map(entry => entry.block) == pieces.map(piece => piece.block)
  claim identical(result.entries.map(entry => entry.body), pieces.map(piece => piece.body))

  var give_left = total_give(pieces)
  var to_share = (goal - natural_height(pieces)).clamp(0, give_left)
  var entries = List<Entry>(), bottom = top
  for at, piece in pieces {
    if at > 0 {
      extra = to_share * give_above(piece) / give_left
      (bottom, to_share, give_left) =
        (bottom + extra, to_share - extra, give_left - give_above(piece))
    }

    lead = if at == 0 { piece.lead_at_top } else { piece.lead }
    entries.push(Entry { block: piece.block, top: bottom + lead.height, lead, body: piece.body })
    bottom += lead.height + piece.body.height
  }

  Column { left, bottom, entries }
}

fn natural_height(pieces: [Piece]) -> Int {
  first = pieces.first() else return 0
  pieces.sum(piece => piece.lead.height + piece.body.height)
    - first.lead.height
    + first.lead_at_top.height
}

fn give_above(piece: Piece) -> Int {
  if piece.starts_course { give_between_courses } else { give_between_blocks }
}

fn total_give(pieces: [Piece]) -> Int {
  if pieces.is_empty() { 0 } else { pieces[1..].sum(give_above) }
}
